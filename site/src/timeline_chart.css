figure { margin-inline: 0 }
circle { fill: var(--muted-foreground); opacity: 0.55 }
line.visit { stroke: var(--warning-mark); stroke-width: 2 }
polyline.start { stroke: var(--foreground); stroke-dasharray: 5 4 }
polyline.week { stroke: var(--chart-1); stroke-width: 4 }
text { fill: var(--warning); font-size: 0.8rem; font-weight: 600; text-anchor: middle }

.key.day::before { width: 0.5rem; height: 0.5rem; border-radius: 50%; background: var(--muted-foreground) }
.key.week::before { border-top: 4px solid var(--chart-1) }
.key.start::before { border-top: 1px dashed var(--foreground) }
