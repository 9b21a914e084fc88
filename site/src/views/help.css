h2 { outline: none }
ol { margin-block: 0.75rem 0; padding-inline-start: 1.2rem }
li { margin-bottom: 0.4rem }
strong { color: var(--gold) }
.keys { display: block; columns: 14rem; column-gap: 2rem; margin-top: 0.5rem }
