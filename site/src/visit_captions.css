.caption { fill: var(--foreground); font-size: 0.8rem; font-weight: 600; text-anchor: middle }
.bracket { stroke: var(--muted-foreground); stroke-width: 1.5 }
