canvas {
  display: block;
  width: 100%;
  aspect-ratio: var(--pond-shape);
  border-radius: 16px;
  touch-action: manipulation;
  user-select: none;
}

.aiming { cursor: crosshair }
