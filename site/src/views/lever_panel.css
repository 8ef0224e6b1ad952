.lever { display: grid; grid-template-rows: auto minmax(0, 1fr) auto; gap: 0.6rem }
label { gap: 0.15rem; font-size: 0.8rem; font-weight: normal; color: #cdbfae }
select { font-size: 1rem }

.gate {
  display: grid;
  grid-template: 1fr 1fr / auto 1fr;
  gap: 0 0.6rem;
  padding: 0.6rem;
  border: 1px solid #4a3a26;
  border-radius: 0.6rem;
  background: linear-gradient(135deg, #2e2620, #191513);
  --grip: linear-gradient(#f0b873, #b56c2c 45%, #5e3113);
}

span { padding-top: 0.25rem; font-size: 0.8rem; line-height: 1.15; color: #a89a8a }
span:last-child { align-self: end }
.lit { color: #ffd9a3 }
button { border-color: #b8873f; color: #ffd9a3 }

/* A slider that runs downward, as a wooden grip in an iron slot. */
input {
  grid-row: span 2;
  appearance: none;
  writing-mode: vertical-lr;
  width: 3.6rem;
  height: 100%;
  min-height: 0;
  margin: 0;
  overflow: visible;
  border-radius: 0;
  background:
    linear-gradient(90deg, #6b5230 1px, #000 1px 11px, #6b5230 11px) center / 12px 94% no-repeat,
    repeating-linear-gradient(#6b5230 0 1px, transparent 1px 12px) center / 30px 86% no-repeat;
  cursor: grab;
  touch-action: none;
}

input:disabled { cursor: not-allowed }
input::-webkit-slider-runnable-track { width: 100%; height: 100%; background: none }
input::-moz-range-track { background: none }
input::-moz-range-progress { background: none }

input::-webkit-slider-thumb {
  appearance: none;
  width: 3.6rem;
  height: 1.6rem;
  margin: 0;
  border: 1px solid #2a1608;
  border-radius: 0.8rem;
  background: var(--grip);
  box-shadow: 0 4px 7px #000c;
  clip-path: none;
}

input::-moz-range-thumb {
  width: 3.6rem;
  height: 1.6rem;
  border: 1px solid #2a1608;
  border-radius: 0.8rem;
  background: var(--grip);
}

@media (width < 760px) {
  .lever { grid-template: 1fr auto / 1fr auto }
  .gate { grid-area: 1 / 1 / span 2; height: 7rem; min-height: 100%; grid-template-rows: repeat(2, minmax(0, 1fr)) }
}
