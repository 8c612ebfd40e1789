svg { display: block; width: var(--spark-width, 7rem); height: var(--spark-height, 1.75rem); overflow: visible }
line, polyline { fill: none; vector-effect: non-scaling-stroke }
line { stroke: var(--input); stroke-dasharray: 3 3 }
polyline { stroke: var(--muted-foreground); stroke-width: 2; stroke-linejoin: round; stroke-linecap: round }
.rise { fill: var(--chart-1); opacity: 0.2 }
.fall { fill: var(--destructive); opacity: 0.45 }
