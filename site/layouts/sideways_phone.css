/* The pond has the left half of the screen, and all that's pressed has the right. Each half is just
   as high as the screen, so that long words in one never push the other off it. On a screen that's
   lower than --least-height, the page scrolls. */
@media (568px <= width <= 932px) and (height <= 430px) {
  .game {
    --least-height: 20rem;
    --half-height: calc(max(100svh, var(--least-height)) - 0.5rem /* a gap above and below */);
    --above-pond: calc(
      2.4rem /* the scores */
      + 3rem /* three lines of the prompt */
      + 0.5rem /* two gaps */
    );

    /* This runs from 36 px on a screen that's 352 px high, to 44 px on one that's 384. */
    --button-height: clamp(2.25rem, 25svh - 3.25rem, 2.75rem);

    grid-template:
      "pondside header" auto
      "pondside leaves" auto
      "pondside plans" minmax(0, 1fr)
      "pondside promise" auto
      "pondside controls" auto
      / minmax(0, calc((var(--half-height) - var(--above-pond)) * var(--pond-shape)))
      minmax(min(20rem, 52vw), 1fr);
    gap: 0.25rem 0.5rem;
    padding-top: 0.25rem;
  }

  @media (width >= 750px) {
    .game { --least-height: 17.5rem }
  }

  /* The left half. */

  .game .pondside {
    container: pondside / inline-size;
    grid-area: pondside;
    display: flex;
    flex-direction: column;
    gap: 0.25rem;
    height: var(--half-height);
  }

  /* The prompt has the spare room, so the pond stays put unless the words need more than that. */
  .game .prompt { flex: 1 0 auto }
  .game .stage { container: stage / size; aspect-ratio: var(--pond-shape); min-height: 0 }
  .game canvas { width: min(100%, 100cqh * var(--pond-shape)); margin-inline: auto }

  @container pondside (width < 20rem) {
    .game .scores, .game .score { gap: 0.25rem }
    .game .points { width: 1.8rem; font-size: 0.9rem }
    .game .turn, .game .score h2 { font-size: 0.85rem }
    .game .stones { gap: 1px }
    .game .stone { width: 4px }
  }

  @container stage (height < 14rem) {
    .game .result { gap: 0.4rem; max-width: 100%; padding: 0.5rem }
    .game .result h2 { font-size: 1.5rem }
    .game .result .row { --gap: 0.25rem }
    .game .result button { padding-inline: 0.5rem; font-size: 0.8rem }
  }

  /* The right half. The title is left for screen readers. */

  .game > header { grid-area: header; justify-content: end }
  .game h1 { position: absolute; clip-path: inset(50%); width: 1px; height: 1px; overflow: hidden }
  .game .tools button, .game .controls button { height: var(--button-height); min-height: 0 }

  .game .leaves { grid-area: leaves }
  .game .leaves button { height: calc(0.8 * var(--button-height)) }

  .game .promise { grid-area: promise; font-size: 0.75rem }

  .game .controls { grid-area: controls; gap: 0.25rem }
  .game .strides { flex-basis: 12rem }
  .game .strides svg { width: 2.3rem }

  /* The list always has room for a whole plan, clear of the fade. */
  .game .offers { grid-area: plans }
  .game .plans { padding-bottom: 0.6rem; mask-image: linear-gradient(to top, transparent, black 0.5rem) }
  .game .group .plan { min-height: 2.2rem }

  /* To leave that room on a short screen, a reminder is one line high. */
  @media (height < 390px) {
    .game .reminder { padding-block: 1px }
    .game .reminder h3 { flex: none }

    .game .reminder .plan {
      flex-flow: row wrap;
      align-content: center;
      column-gap: 0.4rem;
      min-height: 2rem;
      padding: 0.1rem 0.3rem;
    }
  }

  /* On the shortest, it's beside the list. */
  @media (width >= 750px) and (height < 320px) {
    .game .offers { flex-direction: row }
    .game .reminder { flex: 0 0 11.5rem; align-content: center }
  }
}
