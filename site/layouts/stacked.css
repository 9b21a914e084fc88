/* One column has the pond, then its controls, and then the panels. */
@media (600px < width <= 1000px) and (height > 500px) {
  .game { grid-template-columns: minmax(0, 1fr); padding-inline: 0.6rem }
}
