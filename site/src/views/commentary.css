/* Each has room for its longest words, so that the pond never moves under the pointer. */
.prompt, .promise {
  align-content: center;
  min-height: 2lh;
  font-size: 1rem;
  line-height: 1.25;
  text-align: center;
  text-wrap: balance;
}

.promise { min-height: 1lh; font-weight: 600 }

.panel p { color: var(--muted-foreground); font-size: 0.875rem; line-height: 1.35 }

.history {
  max-height: 10rem;
  margin: 0;
  padding: 0 0 1rem;
  overflow-y: auto;
  mask-image: linear-gradient(to top, transparent, black 1.5rem);
  color: var(--muted-foreground);
  font-size: 0.85rem;
  line-height: 1.35;
  list-style: none;
}

.history li { display: flex; margin: 0 0 0.3rem }
.history li:nth-child(-n + 2) { color: var(--foreground) }
.history strong { flex: none; width: 1.6rem; color: var(--side) }
