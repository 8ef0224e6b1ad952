.transport { display: flex; flex-wrap: wrap; align-items: center; gap: 0.5rem }
.play { min-width: 6.5rem }
input { flex: 1; width: auto; min-width: 0 }
select { width: auto }

[role="timer"] {
  min-width: 8rem;
  text-align: center;
  font: 1.15rem var(--font-heading);
  font-variant-numeric: tabular-nums lining-nums;
}

@media (width < 640px) {
  .transport { gap: 0.25rem }
  .play { min-width: 5.5rem }
  input { order: 1; flex-basis: 60% }
  select { order: 2 }
  [role="timer"] { flex: 1 0 40%; text-align: right }
}
