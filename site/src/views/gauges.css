.gauges {
  display: grid;
  grid-template-columns: repeat(auto-fit, minmax(6.5rem, 1fr));
  gap: 0.5rem 0.75rem;
  margin: 0;
  padding: 0;
  list-style: none;
}

.gauge { display: grid; align-content: start; text-align: center; line-height: 1.25 }
small { font-size: 0.72rem; color: var(--muted-foreground); font-variant-numeric: tabular-nums }

strong {
  font: 1.45rem / 1.15 var(--font-heading);
  font-variant-numeric: tabular-nums lining-nums;
  color: #cdbfae;
}

.logged { color: #fff3dc }
.ash { color: #9c9a98; font-style: italic }
