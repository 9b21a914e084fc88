@import "stet/look";

@palette { color: #ffc95c; gray: cool }

:root {
  color-scheme: dark;
  --gold: #ffc95c;
  --violet: #c9a2ff;
  --ink: #0a1c20;
  --background: #08181c;
  --foreground: #e9f1ec;
  --card: #0e252b;
  --popover: #112b32;
  --muted: #15333a;
  --accent: #1b3e46;
  --muted-foreground: #9db8b6;
  --border: #20434a;
  --primary: var(--gold);
  --primary-foreground: var(--ink);
  --radius: 10px;
  --font-heading: "Iowan Old Style", "Palatino Linotype", Palatino, Georgia, serif;
}

/* Anything inside one of these can take that side's color. */
.gold { --side: var(--gold) }
.violet { --side: var(--violet) }

main {
  max-width: 100rem;
  margin-inline: auto;
  padding: 0.75rem 1.25rem 1.25rem;
}

h1 {
  font-size: 1.6rem;
  font-style: italic;
  font-weight: 400;
}
