figure { margin-inline: 0 }
.axis { max-width: none; margin: 0; font-size: 0.85rem; color: var(--muted-foreground) }
.axis.across { text-align: center }

polygon { fill: var(--chart-1); opacity: 0.13 }
polyline.one { stroke: var(--input); opacity: 0.4 }
.crowded polyline.one { opacity: 0.1 }
polyline.average { stroke: var(--chart-1); stroke-width: 3.5 }
line.start { stroke: var(--foreground); stroke-dasharray: 5 4 }
circle { fill: var(--chart-1); stroke: var(--chart-1); stroke-width: 2 }
circle.thin { fill: var(--background) }
text {
  fill: var(--foreground);
  stroke: var(--background);
  stroke-width: 4;
  paint-order: stroke;
  font-size: 0.8rem;
  font-weight: 600;
  text-anchor: middle;
}

.key.average::before { border-top: 3px solid var(--chart-1) }
.key.one::before { border-top: 1px solid var(--input) }
.key.start::before { border-top: 1px dashed var(--foreground) }
.key.thin::before { width: 0.7rem; height: 0.7rem; border: 2px solid var(--chart-1); border-radius: 50% }
