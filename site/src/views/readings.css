small { display: block; line-height: 1.1; color: var(--muted-foreground) }
.readings button { white-space: nowrap }

/* data_table draws the search field and the table, so their rules are :global. */
.readings header > :global(:last-child) { flex: 0 1 11rem; min-width: 0 }
.readings :global(:is(th, td)) { padding-inline: 0.4rem }
.readings :global(:is(th, td):first-child) { padding-inline-start: 0; text-align: start }
.readings :global(td:last-child) { white-space: normal; overflow-wrap: anywhere }

/* The list's columns need 352 px. With less, the times wrap, so that no reading is cut off. */
@media (width < 400px) {
  .readings :global(table) { min-width: 0 }
  .readings :global(th:nth-child(2)) { width: 108px }
  .readings :global(td:first-child), .readings button { white-space: normal; text-align: start }
}
