/* Every gauge has room for the log's longest reading, which is measured in the readings' font. */
.gauges {
  display: grid;
  grid-template-columns: repeat(auto-fit, minmax(clamp(6rem, var(--longest) + 0.5ch, 100%), 1fr));
  font: 1.45rem var(--font-heading);
  gap: 0.5rem 0;
  margin: 0;
  padding: 0;
  list-style: none;
}

.gauge {
  display: grid;
  grid-template-columns: minmax(0, 1fr);
  align-content: start;
  text-align: center;
  font: var(--font-size) / 1.25 var(--font-sans);
}

small { font-size: 0.72rem; color: var(--muted-foreground); font-variant-numeric: tabular-nums }

strong {
  font: 1.45rem / 1.15 var(--font-heading);
  font-variant-numeric: tabular-nums lining-nums;
  color: #cdbfae;
  overflow-wrap: anywhere;
}

/* Each kind takes the same room, so that a narrow gauge doesn't wrap and unwrap as it plays. */
small span { display: inline-block }
.kind { min-width: 4.2em }

.logged { color: #fff3dc }
.set-aside { font-style: italic }
.ash { color: #9c9a98; font-style: italic }

.readout { display: grid; gap: 0.5rem 0 }

/* Its height is fixed, so that the controls don't move as notes come and go. */
.note { height: 2.6rem; margin: 0; overflow-y: auto; line-height: 1.2; text-align: center }
q { display: block; font: italic 1.05rem / 1.15 var(--font-heading); color: #e8d5ba }

/* The outer columns match the dragon's head and tail in paint/slope.stet. */
@media (width >= 1150px) {
  .under-chambers {
    grid-template-columns:
      calc(var(--dragon-height) * 300 / 350) 1fr calc(var(--dragon-height) * 170 / 350);
  }

  .under-chambers .note { grid-area: 1 / 1; height: 3.7rem; text-align: start }
  .under-chambers .gauges { grid-area: 1 / 2 }
}
