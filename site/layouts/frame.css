/* What every layout starts from. */
.game {
  /* This is the picture's width and height in paint/layout.stet. The canvas always has this shape,
     or the same one upright. */
  --pond-shape: 1020 / 588;

  /* The wide layout and the low window size the pond's column by the shape rounded down. The exact
     one would make their ponds a pixel or two wider. */
  --rounded-pond-shape: 1.73;

  display: grid;
  justify-content: center;
  align-content: start;
  align-items: start;
  /* It fills the window, so that it hears a tap anywhere. */
  min-height: 100dvh;
  gap: 0.75rem 1.25rem;
  padding: 0.75rem 1.25rem;
}

.game > header { grid-column: 1 / -1; justify-content: space-between }
.game .tools { --gap: 0.25rem }
.game .column { display: grid; grid-template-columns: minmax(0, 1fr); gap: 0.6rem }
.game .pondside { display: contents }
.game .stage { display: grid; grid-template-columns: minmax(0, 1fr) }
.game .stage > * { grid-area: 1 / 1 }

/* The menu has room for three puzzles in a row. */
@media (width >= 601px) {
  .game .puzzles { grid-template-columns: repeat(3, 1fr) }
}
