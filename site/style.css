@import "stet/look";

@palette { color: #ffc95c; gray: cool }

:root {
  color-scheme: dark;
  --gold: #ffc95c;
  --violet: #c9a2ff;
  --neutral: #b9c2c2;
  --ink: #0a1c20;
  --radius: 10px;
  --font-heading: "Iowan Old Style", "Palatino Linotype", Palatino, Georgia, serif;

  /* It's always dusk on the screen. The light halves are only there to suit the look's own. */
  --background: light-dark(white, #08181c);
  --foreground: light-dark(black, #e9f1ec);
  --card: light-dark(white, #0e252b);
  --popover: light-dark(white, #0e252b);
  --muted: light-dark(white, #142f36);
  --accent: light-dark(white, #17343b);
  --muted-foreground: light-dark(#444444, #9db8b6);
  --border: light-dark(#dddddd, #20434a);
  --input: light-dark(#666666, #6f959d);
  --primary: #ffc95c;
  --primary-foreground: #0a1c20;
}

/* Anything inside one of these can take that side's color. */
.gold { --side: var(--gold) }
.violet { --side: var(--violet) }
.neutral { --side: var(--neutral) }

p, h1, h2, h3 { margin: 0 }

h1 {
  font-size: 1.6rem;
  font-style: italic;
  font-weight: 400;
}

.game {
  display: grid;
  /* The pond is as wide as it can be while its controls are still on the screen. */
  grid-template-columns: minmax(0, max(38rem, (100dvh - 19rem) * 1.73)) 22rem;
  justify-content: center;
  align-content: start;
  align-items: start;
  /* It fills the window, so that it hears a tap anywhere. */
  min-height: 100dvh;
  gap: 0.75rem 1.25rem;
  padding: 0.75rem 1.25rem;
}

.game > header { grid-column: 1 / -1; justify-content: space-between }
.column { display: grid; grid-template-columns: minmax(0, 1fr); gap: 0.6rem }

.panel {
  display: grid;
  gap: 0.5rem;
  padding: 0.75rem 0.9rem;
  border: 1px solid var(--border);
  border-radius: 16px;
  background: var(--card);
}

.panel > header { display: flex; align-items: baseline; justify-content: space-between }
.panel h2, dialog h2 { font: 1.35rem var(--font-heading) }

@media (max-width: 1000px) {
  .game { grid-template-columns: minmax(0, 1fr); padding-inline: 0.6rem }
}

.pondside { display: contents }
.stage { display: grid; grid-template-columns: minmax(0, 1fr) }
.stage > * { grid-area: 1 / 1 }

button:not(.primary, .ghost) { border-color: var(--border); background: var(--muted) }
button:not(.primary, .ghost, :disabled):hover { background: var(--border) }

dialog { width: min(38rem, 100vw - 1.5rem) }
dialog h3 { margin-block: 1rem 0.4rem; color: var(--muted-foreground); font-size: 0.85rem }

.tools { --gap: 0.25rem }

/* On a phone, either way up, all that a turn needs shares one grid on the first screen. */
@media (max-width: 600px), (max-height: 500px) {
  .game { gap: 0.3rem 0.4rem; padding: 0.3rem 0.6rem 0.75rem }
  .game > header { flex-wrap: nowrap }
  .column, .planner { display: contents }
  .planner > header { display: none }
  .panel { grid-column: 1 / -1 }
  .forecast { margin-top: 0.5rem }
  h1 { font-size: 0.9rem; line-height: 1 }

  /* The tools show just their icons, and keep their words for screen readers. */
  .tools { --gap: 0; flex: none }
  .tools .word { position: absolute; clip-path: inset(50%); width: 1px; overflow: hidden }
}

/* Upright, the plans take the room beside the pond. */
@media (width < 568px), (width <= 600px) and (height > 430px) {
  .game { grid-template-columns: auto minmax(0, 1fr) }
  .column > *, .pondside > *, .leaves { grid-column: 1 / -1 }
  .leaves { grid-row: 4 }
  .game:has(.planner) .stage { grid-area: 5 / 1 }
  .offers { grid-area: 5 / 2 }
}

/* On its side, the pond has the left of the screen, and all that's pressed has the right. */
@media (width > 600px) and (height <= 500px), (width >= 568px) and (height <= 430px) {
  .game {
    grid-template:
      "scores header" 2.75rem
      "prompt leaves" auto
      "stage plans" minmax(0, 1fr)
      "stage promise" auto
      "stage controls" auto
      / minmax(0, max(18rem, (100svh - 6.4rem) * 1.73)) minmax(20rem, 1fr);
    column-gap: 0.75rem;
  }

  .game > header { grid-area: header; justify-content: end }
  h1 { position: absolute; clip-path: inset(50%); width: 1px; height: 1px; overflow: hidden }
  .scores { grid-area: scores }
  .prompt { grid-area: prompt }
  .stage { grid-area: stage; min-height: calc(100svh - 6.4rem) }
  .leaves { grid-area: leaves }
  .offers { grid-area: plans }
  .promise { grid-area: promise }
  .controls { grid-area: controls }
}

/* On a phone, each half is just as high as the screen, so that long words in one never push the
   other off it. Below 568 by 320 and 750 by 280, the page scrolls. */
@media (568px <= width <= 932px) and (height <= 430px) {
  .game {
    --least-height: 20rem;
    --half-height: calc(max(100svh, var(--least-height)) - 0.5rem);
    --button-height: clamp(2.25rem, 25svh - 3.25rem, 2.75rem);

    /* The pond leaves room for the scores, and for three lines of the prompt. */
    grid-template:
      "pondside header" auto
      "pondside leaves" auto
      "pondside plans" minmax(0, 1fr)
      "pondside promise" auto
      "pondside controls" auto
      / minmax(0, calc((var(--half-height) - 5.9rem) * 1020 / 588)) minmax(min(20rem, 52vw), 1fr);
    gap: 0.25rem 0.5rem;
    padding-top: 0.25rem;
  }

  .pondside {
    container: pondside / inline-size;
    grid-area: pondside;
    display: flex;
    flex-direction: column;
    gap: 0.25rem;
    height: var(--half-height);
  }

  /* The prompt has the spare room, so the pond stays put unless the words need more than that. */
  .prompt { flex: 1 0 auto }
  .stage { container: stage / size; aspect-ratio: 1020 / 588; min-height: 0 }
  .tools button { height: var(--button-height); min-height: 0 }
}

@media (750px <= width <= 932px) and (height <= 430px) {
  .game { --least-height: 17.5rem }
}
