.cards {
  display: grid;
  grid-template-columns: repeat(auto-fill, minmax(min(19rem, 100%), 1fr));
  gap: 1rem;
  padding: 0;
  list-style: none;
}
.card { display: flex; flex-direction: column; gap: 0.75rem; margin: 0; --spark-width: 100%; --spark-height: 4rem }
.card p { margin: 0 }
.card h3 { font-size: 1.15rem; overflow-wrap: anywhere }
.next { display: grid; gap: 0.5rem; margin-top: auto; --offer-width: 100% }

dl { display: flex; justify-content: space-between; margin: 0 }
dl div:nth-child(2) { text-align: center }
dl div:last-child { text-align: end }
dt, .basis { font-size: 0.85rem; font-weight: normal; color: var(--muted-foreground) }
dd { margin: 0; font-size: 1.5rem; font-weight: 600; font-variant-numeric: tabular-nums }
