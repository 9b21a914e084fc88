button { min-width: 0; min-height: 0; padding: 0 }
button[aria-pressed="true"] { box-shadow: inset 0 0 0 2px var(--side) }

.leaves { display: grid; grid-template-columns: repeat(10, minmax(0, 1fr)); gap: 2px }
.leaves button { height: 2.2rem; padding-inline: 3px; border: 0; border-radius: 8px }
.leaves :global(.leaf) { flex: 0 1 auto; min-width: 0 }
.leaves button[aria-pressed="true"] { background: var(--side) }
.leaves button[aria-pressed="true"] :global(.leaf) { background: none }

.offers { display: flex; flex-direction: column; gap: 0.3rem }
.plans { display: grid; align-content: start; gap: 0.4rem }
p { color: var(--muted-foreground); font-size: 0.8rem; line-height: 1.25 }

.group { display: grid; grid-template-columns: repeat(auto-fill, minmax(6.2rem, 1fr)); gap: 0.25rem }
h3 { grid-column: 1 / -1; color: var(--side); font: 600 0.85rem / 1.2 var(--font-sans) }

.group button { height: auto; min-height: 2.4rem; font-size: 0.85rem; line-height: 1.15 }
.plan { flex-direction: column; gap: 0 }
.plan small { color: var(--muted-foreground); font-size: 0.75rem; font-weight: 400; line-height: inherit }

.reminder {
  padding: 0.25rem 0.35rem;
  border: 1px solid color-mix(in srgb, var(--side) 45%, transparent);
  border-radius: 12px;
  background: var(--card);
}

/* The heading is beside the line wherever there's room for both. */
.reminder .group { display: flex; flex-wrap: wrap; align-items: center }
.reminder h3 { flex: 1 0 5rem }
.reminder .plan { flex: 2 0 6rem }
.reminder p { color: var(--foreground) }

/* The look gives a pressed button the theme's color for chosen text, which needs its background. */
@media (forced-colors: active) {
  .group .plan[aria-pressed="true"] { background: Highlight; color: HighlightText; box-shadow: none }
  .plan[aria-pressed="true"] small { color: inherit }
}
