.position h2 { font-family: var(--font-heading); font-size: 1.5rem }
.slider { flex-wrap: nowrap }
.slider input { flex: 1; min-width: 0; max-width: none }

.figures { display: flex; flex-wrap: wrap; gap: clamp(0.5rem, 2.5vw, 1.75rem); margin-block: 0 }
.figures dt { color: var(--muted-foreground); font-size: 0.8rem }
.figures dd { margin: 0; font-size: 1.5rem; font-weight: 600; font-variant-numeric: tabular-nums }
.figures .for { color: var(--chart-match) }
.figures .against { color: var(--chart-mismatch) }
