.chart { position: relative; overflow-x: clip }

canvas {
  display: block;
  width: 100%;
  height: clamp(14rem, 59vh - 13.75rem, min(24rem, 65vw));
  border-radius: 0.6rem;
  background: var(--panel);
  cursor: crosshair;
  touch-action: pan-y;
}

.over, .playhead, .ring, .tag { position: absolute; pointer-events: none }

/* The best fit's caption lies over the curves, and a milestone's goes under them. */
.caption { font-size: 0.8rem; color: #cdbfae; overflow-wrap: anywhere }
.under { margin: 0.35rem 0 0 }
.over {
  top: 12px;
  left: 66px;
  max-width: min(19rem, 34%);
  margin: 0;

  /* This keeps a milestone's line from striking through the words. */
  -webkit-text-stroke: 4px var(--panel);
  paint-order: stroke;
}

.playhead {
  inset-block: 6px 24px;
  width: 1px;
  background: #ffd9a3;
  box-shadow: 0 0 8px 1px #f08a34;
}
.ring { width: 12px; height: 12px; margin: -6px; border: 2px solid white; border-radius: 50% }

/* It wraps in the room beside its reading, and moves up or down to stay on the chart. */
.tag {
  display: grid;
  grid-template-columns: minmax(0, 1fr);
  z-index: 1;
  top: 0;
  left: calc(var(--x) + 0.75rem);
  translate: 0 clamp(0px, var(--y) - 1.45rem, var(--chart-height) - 100%);
  margin: 0;
  padding: 0.25rem 0.6rem;
  border: 1px solid var(--border);
  border-radius: 0.4rem;
  background: #0d0a09ee;
  font-size: 0.85rem;
  overflow-wrap: anywhere;
}

.tag.flipped { right: calc(100% - var(--x) + 0.75rem); left: auto }
.tag time { display: inline-block }
