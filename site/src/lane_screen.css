.stats { display: grid; grid-template-columns: repeat(3, 1fr) }
.columns { --column-width: 32rem }
.list > .visit { display: grid; gap: 0.35rem; justify-content: stretch }
.visit ol { display: flex; flex-wrap: wrap; gap: 0.35rem; margin: 0; padding: 0; list-style: none }
.visit li { margin: 0; padding: 0.15rem 0.5rem; border-radius: var(--radius); background: var(--secondary); font-weight: 600 }
.visit li small { display: inline; font-weight: normal; color: var(--muted-foreground) }
