.welcome {
  display: grid;
  grid-template-columns: repeat(auto-fit, minmax(min(20rem, 100%), 1fr));
  gap: 2rem 3rem;
  align-content: center;
  align-items: center;
  max-width: 62rem;
  min-height: 100dvh;
  margin-inline: auto;
  padding: 1.5rem;
}
h1 { font-size: clamp(1.9rem, 5vw, 2.8rem); line-height: 1.1 }
h1 + p { font-size: 1.05rem; color: var(--muted-foreground) }
.muted { text-align: center }

.sketch { width: 100%; max-width: 28rem }
.sketch .lift { fill: var(--chart-1); opacity: 0.15 }
.sketch .line { fill: none; stroke: var(--chart-1); stroke-width: 3; stroke-linecap: round }
.sketch .start { fill: none; stroke: var(--input); stroke-dasharray: 4 4 }
.sketch text { fill: var(--muted-foreground); font-size: 12px }
