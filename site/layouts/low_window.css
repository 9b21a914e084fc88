/* The pond has the left of the screen, and all that's pressed has the right. */
@media (width > 600px) and (430px < height <= 500px), (width > 932px) and (height <= 430px) {
  .game {
    --around-pond: calc(
      0.3rem /* the padding at the top */
      + 2.75rem /* the row of the scores and the header */
      + 2.2rem /* the row of the prompt and the leaves to pick */
      + 0.6rem /* two gaps */
      + 0.55rem /* to spare */
    );
    --pond-height: calc(100svh - var(--around-pond));

    grid-template:
      "scores header" 2.75rem
      "prompt leaves" auto
      "stage plans" minmax(0, 1fr)
      "stage promise" auto
      "stage controls" auto
      / minmax(0, max(18rem, var(--pond-height) * var(--rounded-pond-shape))) minmax(20rem, 1fr);
    column-gap: 0.75rem;
  }

  .game > header { grid-area: header; justify-content: end }
  .game .scores { grid-area: scores }
  .game .prompt { grid-area: prompt }
  .game .stage { grid-area: stage; min-height: var(--pond-height) }
  .game .leaves { grid-area: leaves }
  .game .offers { grid-area: plans }
  .game .promise { grid-area: promise }
  .game .controls { grid-area: controls }

  /* The title is left for screen readers. */
  .game h1 { position: absolute; clip-path: inset(50%); width: 1px; height: 1px; overflow: hidden }
}
