.scores {
  display: grid;
  grid-template-columns: 1fr auto 1fr;
  align-items: center;
  gap: 0.5rem;
}

.turn { color: var(--muted-foreground); font: italic 1.15rem var(--font-heading) }

.score { display: flex; align-items: center; gap: 0.7rem; min-width: 0; height: 3rem }
.violet { direction: rtl }
.violet h2 { direction: ltr; text-align: right }

.points {
  display: grid;
  flex: none;
  place-items: center;
  width: 2.8rem;
  aspect-ratio: 1;
  border: 2px solid var(--side);
  border-radius: 50%;
  color: var(--side);
  font-size: 1.3rem;
  transition: background 0.3s, color 0.3s;
}

.throwing .points { background: var(--side); color: var(--ink) }

h2 { font-size: 1.15rem; font-weight: 400 }

.stones { display: flex; gap: 2px; height: 7px; margin-top: 3px }
.stone { width: 9px; border-radius: 60% 50% 55% 45%; background: var(--side) }
.won { display: flex; flex-wrap: wrap; gap: 2px }

/* Forced colors take away any background that isn't one of the theme's. */
@media (forced-colors: active) {
  .stone { background: CanvasText }
}
