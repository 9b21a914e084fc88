/* The pond stands upright, and the plans take the room beside it. */
@media (width < 568px), (width <= 600px) and (height > 430px) {
  .game {
    --upright-pond-shape: 588 / 1020;
    --around-pond: calc(
      0.3rem /* the padding at the top */
      + 2.75rem /* the header */
      + 2.4rem /* the scores */
      + 2.95rem /* three lines of the prompt */
      + 1.85rem /* two lines of the sentence */
      + 5.9rem /* two rows of controls */
      + 1.5rem /* five gaps */
      + 1.05rem /* to spare */
    );

    grid-template-columns: auto minmax(0, 1fr);
  }

  .game .column > *, .game .pondside > *, .game .leaves { grid-column: 1 / -1 }
  .game .prompt { min-height: 3lh }

  .game canvas {
    width: clamp(12rem, (100svh - var(--around-pond)) * var(--upright-pond-shape), 100%);
    aspect-ratio: var(--upright-pond-shape);
    margin-inline: auto;
  }

  /* With a planner, the pond leaves a row for the leaves to pick, and a column for their plans. */
  .game .leaves { grid-row: 4 }
  .game:has(.planner) .stage { grid-area: 5 / 1 }
  .game .offers { grid-area: 5 / 2 }

  .game:has(.planner) canvas {
    --leaves-row: calc(2.2rem /* the buttons */ + 0.3rem /* a gap */ + 0.2rem /* to spare */);
    --beside-pond: calc(7rem /* the plans */ + 0.4rem /* a gap */ + 1.2rem /* the page's padding */);

    width: min(
      max(12rem, (100svh - var(--around-pond) - var(--leaves-row)) * var(--upright-pond-shape)),
      100vw - var(--beside-pond)
    );
  }
}
