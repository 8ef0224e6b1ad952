canvas {
  display: block;
  width: 100%;
  height: var(--dragon-height);
  border-radius: 0.75rem;
  background: #0b0f24;
}
