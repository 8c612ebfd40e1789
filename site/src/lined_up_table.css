.lined-up :global(:is(td.week, th:nth-child(n + 4))) { width: 2.6rem; padding: 0 1px; text-align: center }

/* A phone needs the room for the weeks, so the visit's day goes under the lane's name. */
@media (max-width: 40rem) {
  .lined-up :global(tr > :is(:nth-child(2), :nth-child(3))) { display: none }
  a { display: block; width: 7rem; font-size: 0.85rem; white-space: normal }
}

a { text-decoration: none }
small { color: var(--muted-foreground) }

.gain {
  display: block;
  min-width: 2.4rem;
  border-radius: 4px;
  background: color-mix(in srgb, var(--chart-1) var(--strength), transparent);
  font-size: 0.8rem;
  font-variant-numeric: tabular-nums;
  line-height: 2rem;
}
.up-1 { --strength: 14% }
.up-2 { --strength: 30% }
.up-3 { --strength: 46% }
.up-4 { --strength: 62% }
.level { background: var(--secondary) }
.below { background: var(--destructive-soft); color: var(--destructive) }
