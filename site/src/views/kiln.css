.kiln { position: relative }

canvas {
  display: block;
  width: 100%;
  height: min(56vw, clamp(17rem, 41vh, 28rem));
  border-radius: 0.75rem;
  background: #0b0f24;
}
