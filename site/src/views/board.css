/* The two shapes are those of the picture in paint/layout.stet. */
canvas {
  display: block;
  width: 100%;
  aspect-ratio: 1020 / 588;
  border-radius: 16px;
  touch-action: manipulation;
  user-select: none;
}

.aiming { cursor: crosshair }

@media (width < 568px), (width <= 600px) and (height > 430px) {
  canvas {
    width: clamp(12rem, (100svh - 18.7rem) * 588 / 1020, 100%);
    aspect-ratio: 588 / 1020;
    margin-inline: auto;
  }

  /* It leaves a row for the leaves to pick, and a column for their plans. */
  :global(.game:has(.planner)) canvas {
    width: min(max(12rem, (100svh - 21.4rem) * 588 / 1020), 100vw - 8.6rem);
  }
}

@media (568px <= width <= 932px) and (height <= 430px) {
  canvas { width: min(100%, 100cqh * 1020 / 588); margin-inline: auto }
}
