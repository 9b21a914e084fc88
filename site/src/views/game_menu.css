.choices { display: grid; grid-template-columns: 1fr 1fr; gap: 0.4rem }

.choice {
  display: grid;
  align-content: start;
  justify-content: stretch;
  gap: 0.1rem;
  width: 100%;
  height: auto;
  padding: 0.55rem 0.75rem;
  text-align: start;
  white-space: normal;
}

.choice strong { display: flex; flex-wrap: wrap; align-items: center; justify-content: space-between }
.choice small { color: var(--muted-foreground); font-weight: 400 }
