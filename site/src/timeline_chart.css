figure { margin-inline: 0 }
circle { fill: var(--muted-foreground); opacity: 0.55 }
line, polyline.start { stroke-width: 2 }
rect { stroke: var(--background); stroke-width: 1.5; transform: translate(-6px, -6px) }
polyline.week { stroke: var(--chart-1); stroke-width: 4 }

.key.day::before { width: 0.5rem; height: 0.5rem; border-radius: 50%; background: var(--muted-foreground) }
.key.week::before { border-top: 4px solid var(--chart-1) }
.key.start::before { content: none }
