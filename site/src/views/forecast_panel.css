.basis { padding: 0 0.4rem; border-radius: 6px; color: var(--muted-foreground); font-size: 0.85rem }

/* The same outline marks the heading and each figure that the throw would change. */
.trial, .changed { outline: 1px solid #e9f1ec66; outline-offset: -1px }
.trial { color: var(--foreground) }

.forecast :global(table) { width: 100%; table-layout: fixed; background: none }
.forecast :global(div:has(> table)) { border: 0; border-radius: 0; background: none }
.forecast :global(tr) { --row-background: transparent; height: auto }

.forecast :global(:is(th, td)) {
  height: auto;
  padding: 1px;
  border: 0;
  background: none;
  box-shadow: none;
  text-align: center;
}

.wave {
  display: block;
  border-radius: 6px;
  background: #ffffff08;
  color: var(--muted-foreground);
  font-weight: 600;
  line-height: 1.6rem;
  cursor: default;
  touch-action: manipulation;
}

.wave:is(.gold, .violet) { color: var(--side) }
.wave.close { background: color-mix(in srgb, var(--side) 20%, transparent) }
.wave.lifts { background: var(--side); color: var(--ink) }
.too-late { opacity: 0.3 }

.wave:is(:focus-visible, .tapped) {
  outline: 2px solid var(--foreground);
  outline-offset: -2px;
  opacity: 1;
}

/* The figures that are behind the count can still be tapped. */
.forecast :global(#count) { pointer-events: none }

.meetings { display: grid; gap: 0.3rem; margin: 0; padding: 0; list-style: none }
.meetings li { display: flex; align-items: center; gap: 0.5rem; margin: 0; font-size: 0.9rem }
.meetings strong { min-width: 4.2rem; color: var(--side) }
.stopped strong { color: var(--foreground) }
.stopped .taker { color: var(--muted-foreground); text-decoration: line-through }

/* The slider's stops line up with the table's seven columns. */
.look-ahead { gap: 0; justify-items: center; margin: 0 }
.look-ahead input { width: calc(100% * 6 / 7 + 1rem); margin: 0; accent-color: var(--foreground) }
