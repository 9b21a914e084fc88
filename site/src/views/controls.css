.controls {
  display: flex;
  flex-wrap: wrap;
  align-items: end;
  gap: 0.5rem 1rem;
}

fieldset {
  display: flex;
  gap: 0.25rem;
  min-width: 0;
  margin: 0;
  padding: 0;
  border: 0;
}

legend {
  margin-bottom: 0.2rem;
  padding: 0;
  color: var(--muted-foreground);
  font-size: 0.8rem;
  font-weight: 400;
}

.squares { flex: 4 1 18rem }
.strides { flex: 2 1 13rem }
.throw { flex: 1 1 5rem; background: var(--side); font-size: 1rem; font-weight: 700 }

button { height: 2.6rem }
fieldset button { flex: 1; gap: 0.3rem; min-width: 0; padding: 0 }
button[aria-pressed="true"] { box-shadow: inset 0 0 0 2px var(--side); color: var(--side) }

svg {
  width: 2.8rem;
  height: 1rem;
  fill: none;
  stroke: currentColor;
  stroke-width: 0.5;
  stroke-linecap: round;
}
