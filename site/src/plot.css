.plot { padding: 1.5rem 1rem 1.75rem 2.5rem }
.plot > svg { display: block; width: 100%; height: clamp(14rem, 32vw, 21rem) }
svg { overflow: visible }
.grid { stroke: var(--border) }
.down, .across { fill: var(--muted-foreground); font-size: 0.75rem }
.down { text-anchor: end; dominant-baseline: middle }
.across { text-anchor: middle }
svg :global(:is(polyline, line)) { fill: none; vector-effect: non-scaling-stroke; stroke-linejoin: round }
