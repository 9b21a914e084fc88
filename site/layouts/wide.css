/* The pond is over its controls, and the panels are in a column to their right. */
@media (width > 1000px) and (height > 500px) {
  .game {
    --around-pond: calc(
      1.5rem /* the page's padding */
      + 2.75rem /* the header, on a touch screen */
      + 3rem /* the scores */
      + 2.5rem /* two lines of the prompt */
      + 1.25rem /* the sentence */
      + 4.1rem /* the controls and their legends */
      + 3.15rem /* five gaps */
      + 0.75rem /* to spare */
    );

    /* The pond is as wide as it can be while its controls are still on the screen. */
    grid-template-columns:
      minmax(0, max(38rem, (100dvh - var(--around-pond)) * var(--rounded-pond-shape))) 22rem;
  }
}
