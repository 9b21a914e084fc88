.result {
  z-index: 1;
  display: grid;
  place-self: center;
  justify-items: center;
  gap: 0.75rem;
  max-width: min(26rem, 94%);
  padding: 1.5rem 2rem;
  border: 1px solid var(--side);
  border-radius: 20px;
  background: #08181ce6;
  box-shadow: 0 0 60px color-mix(in srgb, var(--side) 30%, transparent);
  text-align: center;
}

h2 { color: var(--side); font: italic 2.2rem var(--font-heading) }
.row { justify-content: center }

@media (prefers-reduced-motion: no-preference) {
  .result { animation: surface 0.5s ease-out }
}

@keyframes surface {
  from { opacity: 0; scale: 0.9 }
}
