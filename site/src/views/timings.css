.parts {
  display: grid;
  grid-template-columns: repeat(auto-fit, minmax(min(25rem, 100%), 1fr));
  gap: 1.5rem 2.5rem;
}

h3 { margin: 0; font: 1.25rem var(--font-heading); color: #ffe6c2 }
.whole-climb { margin: 0; font-size: 0.9rem }
small { display: block; line-height: 1.1; color: var(--muted-foreground) }
.timings button { white-space: normal; text-align: start; vertical-align: top }

/* data_table draws the tables, so their rules are :global. */
.timings :global(table) { table-layout: fixed }
.timings :global(:is(th, td)) { padding-inline: 0 0.4rem; white-space: normal; overflow-wrap: anywhere }

/* Cards would take four lines for each of 48 rows. With its name above it, a row takes two. */
@media (width < 640px) {
  .timings :global(:is(table, thead, tbody)) { display: block }
  .timings :global(tr) {
    display: grid;
    grid-template-columns: 11fr 9fr 8fr;
    padding-block: 0.3rem;
    border-bottom: 1px solid var(--border);
  }
  .timings :global(:is(th, td)) {
    height: auto;
    padding-block: 0;
    border: none;
    box-shadow: none;
    font-size: 0.9rem;
  }
  .timings :global(tr > :first-child) { grid-column: 1 / -1 }
}

@media (width >= 1150px) {
  .four { grid-template-columns: repeat(2, minmax(0, 1fr)) }
}
