/* In a low window, and on a phone either way up, all that a turn needs shares one grid on the first
   screen, and the panels come after it. */
@media (width <= 600px), (height <= 500px) {
  .game { gap: 0.3rem 0.4rem; padding: 0.3rem 0.6rem 0.75rem }
  .game .column, .game .planner { display: contents }
  .game .panel { grid-column: 1 / -1 }
  .game .forecast { margin-top: 0.5rem }

  .game > header { flex-wrap: nowrap }
  .game h1 { font-size: 0.9rem; line-height: 1 }

  /* The tools show just their icons, and keep their words for screen readers. */
  .game .tools { --gap: 0; flex: none }
  .game .tools .word { position: absolute; clip-path: inset(50%); width: 1px; overflow: hidden }

  .game .prompt, .game .promise { min-height: 2lh; line-height: 1.15 }
  .game .prompt { font-size: 0.85rem }
  .game .promise { font-size: 0.8rem }

  .game .controls { gap: 0.4rem }
  .game .controls legend { position: absolute; clip-path: inset(50%) }

  .game .planner > header { display: none }
  .game .planner p { font-size: 0.75rem }

  /* The list has a set space, and scrolls in it, so that the pond stays in view. */
  .game .offers { align-self: stretch; contain: size }

  .game .plans {
    flex: 1;
    min-height: 0;
    padding: 0.35rem 0.35rem 1.25rem;
    overflow-y: auto;
    overscroll-behavior: contain;
    mask-image: linear-gradient(to top, transparent, black 1.5rem);
    border-radius: 12px;
    background: var(--card);
  }
}

/* Those three layouts, and a narrow stacked one, have small scores that leave out the leaves won. */
@media (width <= 760px), (height <= 500px) {
  .game .won { display: none }
  .game .score { gap: 0.5rem; height: 2.4rem }
  .game .points { width: 2.4rem; font-size: 1.1rem }
  .game .stone { width: 5px }
}

/* Any low screen has lower controls, though a phone on its side then sets its own height for them. */
@media (height <= 500px) {
  .game .controls button { height: 2.3rem }
}
