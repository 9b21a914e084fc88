.prompt { min-height: 3em; font-size: 0.95rem; line-height: 1.5 }
.panel p { color: var(--muted-foreground); font-size: 0.875rem; line-height: 1.35 }

.history {
  max-height: 8rem;
  margin: 0;
  padding: 0;
  overflow-y: auto;
  color: var(--muted-foreground);
  font-size: 0.85rem;
  line-height: 1.35;
  list-style: none;
}

.history li { display: flex; margin: 0 0 0.3rem }
.history li:nth-child(-n + 2) { color: var(--foreground) }
.history strong { flex: none; width: 1.6rem; color: var(--side) }
