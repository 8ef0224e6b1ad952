@import "stet/look";

@palette { color: #f08a34; gray: warm }

:root {
  --font-heading: "Iowan Old Style", "Palatino Linotype", Palatino, Georgia, serif;
  --font-size: 15px;
  --dragon-height: min(56vw, clamp(17rem, 41vh, min(28vw, 26rem)));
  --panel: #191412;
}

main {
  display: grid;
  grid-template-columns: minmax(0, 1fr);
  gap: 0.65rem;
  max-width: 96rem;
  margin-inline: auto;
  padding: 0.65rem clamp(0.75rem, 2.5vw, 2rem) 3rem;
}

main > header { display: flex; flex-wrap: wrap; align-items: center; gap: 0.5rem }
main > header > select {
  flex: 0 1 auto;
  width: auto;
  max-width: min(21rem, 50vw);
  text-overflow: ellipsis;
}
hgroup { display: flex; flex: 1 1 20rem; flex-wrap: wrap; align-items: baseline; gap: 0 1rem }

h1 { font-size: 1.7rem; font-weight: 500; color: #ffd9a3 }
h2 { margin: 0; font: 500 1.4rem var(--font-heading); color: #ffd9a3 }
hgroup p { margin: 0; color: var(--muted-foreground); font-size: 0.9rem }

.unread-log { margin: 0; color: #ffb4a0 }

.verdict {
  margin: 0;
  font: 1.15rem / 1.3 var(--font-heading);
  color: #ffe6c2;
  overflow-wrap: anywhere;
}

.notice { margin: 0.5rem 0 0; overflow-wrap: anywhere }

.bench { display: grid; grid-template-columns: minmax(0, 1fr) 10.5rem; gap: 0.65rem }

@media (width < 760px) {
  .bench { grid-template-columns: minmax(0, 1fr) }
}

.records {
  display: grid;
  grid-template-columns: minmax(0, 1fr);
  align-items: start;
  gap: 2.5rem;
  margin-top: 1.75rem;
}
.records section { display: grid; grid-template-columns: minmax(0, 1fr); gap: 0.75rem }
.records header {
  display: flex;
  flex-wrap: wrap;
  align-items: center;
  justify-content: space-between;
  gap: 0.5rem;
}
.records section > p { margin: 0; font-size: 0.9rem }
.findings label { display: flex; align-items: center; gap: 0.5rem; font-weight: normal }
:is(.findings, .readings) small { display: block; line-height: 1.1; color: var(--muted-foreground) }
.findings select { width: auto }

/* A long name or reading wraps, so that it can't push the peaks out of sight. */
.findings :is(.section-name, .peak) {
  display: block;
  max-width: 9.5rem;
  white-space: normal;
  overflow-wrap: break-word;
}
.findings .peak small { white-space: nowrap }
.readings header > :last-child { flex: 0 1 11rem; min-width: 0 }
.readings :is(th, td) { padding-inline: 0.4rem }
.readings :is(th, td):first-child { padding-inline-start: 0; text-align: start }
.readings td:last-child { white-space: normal; overflow-wrap: anywhere }
.readings td button { white-space: nowrap }
.timings table { table-layout: fixed }
.timings :is(th, td) { padding-inline: 0 0.4rem; white-space: normal; overflow-wrap: anywhere }
.timings td button { white-space: normal; text-align: start; vertical-align: top }

/* The list's columns need 352 px. With less, the times wrap, so that no reading is cut off. */
@media (width < 400px) {
  .readings table { min-width: 0 }
  .readings th:nth-child(2) { width: 108px }
  .readings td:first-child, .readings td button { white-space: normal; text-align: start }
}

/* Cards would take four lines for each of 48 rows. With its name above it, a row takes two. */
@media (width < 640px) {
  .timings :is(table, thead, tbody) { display: block }
  .timings tr {
    display: grid;
    grid-template-columns: 11fr 9fr 8fr;
    padding-block: 0.3rem;
    border-bottom: 1px solid var(--border);
  }
  .timings :is(th, td) { height: auto; padding-block: 0; border: none; box-shadow: none; font-size: 0.9rem }
  .timings tr > :first-child { grid-column: 1 / -1 }
}

@media (width >= 1150px) {
  .records { grid-template-columns: minmax(0, 1fr) 24rem }
  .timings { grid-column: span 2 }
}
