@import "stet/look";
@import "./layouts/index.css";

@palette { color: #ffc95c; gray: cool }

:root {
  color-scheme: dark;
  --gold: #ffc95c;
  --violet: #c9a2ff;
  --neutral: #b9c2c2;
  --ink: #0a1c20;
  --radius: 10px;
  --font-heading: "Iowan Old Style", "Palatino Linotype", Palatino, Georgia, serif;

  /* It's always dusk on the screen. The light halves are only there to suit the look's own. */
  --background: light-dark(white, #08181c);
  --foreground: light-dark(black, #e9f1ec);
  --card: light-dark(white, #0e252b);
  --popover: light-dark(white, #0e252b);
  --muted: light-dark(white, #142f36);
  --accent: light-dark(white, #17343b);
  --muted-foreground: light-dark(#444444, #9db8b6);
  --border: light-dark(#dddddd, #20434a);
  --input: light-dark(#666666, #6f959d);
  --primary: #ffc95c;
  --primary-foreground: #0a1c20;
}

/* Anything inside one of these can take that side's color. */
.gold { --side: var(--gold) }
.violet { --side: var(--violet) }
.neutral { --side: var(--neutral) }

p, h1, h2, h3 { margin: 0 }

h1 {
  font-size: 1.6rem;
  font-style: italic;
  font-weight: 400;
}

.panel {
  display: grid;
  gap: 0.5rem;
  padding: 0.75rem 0.9rem;
  border: 1px solid var(--border);
  border-radius: 16px;
  background: var(--card);
}

.panel > header { display: flex; align-items: baseline; justify-content: space-between }
.panel h2, dialog h2 { font: 1.35rem var(--font-heading) }

button:not(.primary, .ghost) { border-color: var(--border); background: var(--muted) }
button:not(.primary, .ghost, :disabled):hover { background: var(--border) }

dialog { width: min(38rem, 100vw - 1.5rem) }
dialog h3 { margin-block: 1rem 0.4rem; color: var(--muted-foreground); font-size: 0.85rem }
