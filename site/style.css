@import "stet/look";

@palette { color: #f08a34; gray: warm }

:root {
  --font-heading: "Iowan Old Style", "Palatino Linotype", Palatino, Georgia, serif;
  --font-size: 15px;
  --panel: #191412;
}

body { background: #0e0b0b }

main {
  display: grid;
  grid-template-columns: minmax(0, 1fr);
  gap: 0.65rem;
  max-width: 84rem;
  margin-inline: auto;
  padding: 0.65rem clamp(0.75rem, 2.5vw, 2rem) 3rem;
}

main > header, main > header hgroup {
  display: flex;
  flex-wrap: wrap;
  align-items: baseline;
  justify-content: space-between;
  gap: 0.25rem 1rem;
}

h1 { font-size: 1.7rem; font-weight: 500; color: #ffd9a3 }
h2 { font-size: 1.25rem; font-weight: 500 }
hgroup p { margin: 0; color: var(--muted-foreground); overflow-wrap: anywhere }
