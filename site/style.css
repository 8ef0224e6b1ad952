/* The page's own frame, and what several views share. The rest of a view's styles are beside it. */
@import "stet/look";

@palette { color: #f08a34; gray: warm }

:root {
  --font-heading: "Iowan Old Style", "Palatino Linotype", Palatino, Georgia, serif;
  --font-size: 15px;
  --dragon-height: min(56vw, clamp(17rem, 41vh, min(28vw, 26rem)));
  --panel: #191412;
}

main {
  display: grid;
  grid-template-columns: minmax(0, 1fr);
  gap: 0.65rem;
  max-width: 96rem;
  margin-inline: auto;
  padding: 0.65rem clamp(0.75rem, 2.5vw, 2rem) 3rem;
}

main > header { display: flex; flex-wrap: wrap; align-items: center; gap: 0.5rem }
main > header > select {
  flex: 0 1 auto;
  width: auto;
  max-width: min(21rem, 50vw);
  text-overflow: ellipsis;
}
hgroup { display: flex; flex: 1 1 20rem; flex-wrap: wrap; align-items: baseline; gap: 0 1rem }

h1 { font-size: 1.7rem; font-weight: 500; color: #ffd9a3 }
h2 { margin: 0; font: 500 1.4rem var(--font-heading); color: #ffd9a3 }
hgroup p { margin: 0; color: var(--muted-foreground); font-size: 0.9rem }

.unread-log { margin: 0; color: #ffb4a0 }

.bench { display: grid; grid-template-columns: minmax(0, 1fr) 10.5rem; gap: 0.65rem }

@media (width < 760px) {
  .bench { grid-template-columns: minmax(0, 1fr) }
}

.records {
  display: grid;
  grid-template-columns: minmax(0, 1fr);
  align-items: start;
  gap: 2.5rem;
  margin-top: 1.75rem;
}

/* The findings, the readings and the timings are each set out in the same way. */
.records section { display: grid; grid-template-columns: minmax(0, 1fr); gap: 0.75rem }
.records header {
  display: flex;
  flex-wrap: wrap;
  align-items: center;
  justify-content: space-between;
  gap: 0.5rem;
}
.records section > p { margin: 0; font-size: 0.9rem }

/* Where each of the three goes is the page's business, and not its own. */
@media (width >= 1150px) {
  .records { grid-template-columns: minmax(0, 1fr) 24rem }
  .records > .timings { grid-column: span 2 }
}
