/* Charts. Their tracks come from several files, so these rules are shared. */

:root {
  --chart-paper: light-dark(#faf4e8, #2a241d);
  --chart-wood: light-dark(#e9cfa3, #5c4830);
  --chart-narrow: light-dark(#6b3410, #f2b173);
  --chart-minority: light-dark(#d2b48a, #7a6448);
  --chart-depth: light-dark(#b9c7ad, #4d5c44);
  --chart-match: light-dark(#0b7a62, #4fd1b0);
  --chart-mismatch: light-dark(#cf3227, #ff8a7e);
  --chart-pointer: light-dark(#1d63c9, #7fb2ff);
}

.chart { --label-width: 5rem }
.chart h2 { font-size: 1.05rem }
.readout { min-height: 1.5em; color: var(--muted-foreground); font-variant-numeric: tabular-nums }

.track { display: grid; grid-template-columns: var(--label-width) minmax(0, 1fr) }
.track svg { display: block; width: 100%; height: 100% }
.track rect, .track path, .track line { vector-effect: non-scaling-stroke }
.track-body { position: relative; height: var(--track-height, auto) }

.track-label {
  display: flex;
  flex-direction: column;
  justify-content: center;
  padding-right: 0.6rem;
  color: var(--muted-foreground);
  font-size: 0.75rem;
  line-height: 1.1;
  text-align: right;
}

.track-label > * { overflow: hidden; text-overflow: ellipsis; white-space: nowrap }

.shares { --track-height: 11rem }
.shares .track-label { justify-content: space-between }
.shares svg { border-bottom: 1px solid var(--border) }
.shares .covered { fill: var(--chart-paper) }
.shares .share { fill: var(--chart-minority) }
.shares .share.narrow { fill: var(--chart-narrow); stroke: var(--chart-narrow); stroke-width: 0.5 }
.shares .half { stroke: var(--muted-foreground); stroke-dasharray: 3 4; opacity: 0.6 }
.track .pointed { fill: var(--chart-pointer); stroke: var(--chart-pointer); opacity: 0.45 }

.depth { --track-height: 2.75rem }
.depth path { fill: var(--chart-depth) }

.axis { --track-height: 1.5rem }

.axis span {
  position: absolute;
  padding-top: 0.4rem;
  transform: translateX(-50%);
  background: linear-gradient(currentColor 0 0) top center / 1px 0.3rem no-repeat;
  color: var(--muted-foreground);
  font-size: 0.75rem;
  white-space: nowrap;
}

.timber { --track-height: 14px; padding-block: 4px }
.timber .wood { fill: var(--chart-wood) }
.timber .narrow { fill: var(--chart-narrow) }

.scores { --track-height: 4rem }
.scores .track-label { justify-content: space-between }
.scores svg { cursor: pointer }
.scores path { fill: var(--chart-minority); stroke: var(--chart-minority); stroke-width: 0.5 }
.scores .current { fill: var(--chart-pointer); stroke: var(--chart-pointer); stroke-width: 1 }

.scores .pin {
  position: absolute;
  width: 9px;
  height: 9px;
  transform: translate(-50%, -50%);
  border-radius: 50%;
  background: var(--chart-pointer);
  pointer-events: none;
}

.strip { --track-height: 2.75rem; padding-block: 4px }
.strip svg { cursor: ew-resize; touch-action: pan-y }
.strip .wood { fill: var(--chart-wood) }
.comparison { user-select: none }
.comparison .shares { --track-height: 13rem }
.comparison .column { opacity: 0.2 }
.comparison .matched { fill: var(--chart-match) }
.comparison :is(.narrow_in_sample, .narrow_in_pattern) { fill: var(--chart-mismatch) }
.comparison .uncovered { fill: var(--muted-foreground) }
.year-lists { font-size: 0.875rem }
.year-lists dt { margin-top: 0.5rem; color: var(--muted-foreground) }

.legend { display: flex; flex-wrap: wrap; gap: 0.25rem 1.25rem; margin: 0; padding: 0; list-style: none }
.legend li { display: flex; align-items: center; gap: 0.4rem; color: var(--muted-foreground); font-size: 0.8rem }
.legend .end { margin-inline-start: auto }
.key { flex: none; width: 0.7rem; height: 0.7rem; border-radius: 2px }
.key.narrow { background: var(--chart-narrow) }
.key.matched { background: var(--chart-match) }
.key.narrow_in_pattern { background: linear-gradient(var(--chart-mismatch) 50%, var(--chart-wood) 0) }
.key.narrow_in_sample { background: linear-gradient(var(--chart-wood) 50%, var(--chart-mismatch) 0) }
.key.uncovered { background: var(--muted-foreground) }
.key.grown { background: var(--chart-depth) }
.key.minority { background: var(--chart-minority) }

@media (max-width: 40rem) {
  .chart { --label-width: 3.9rem }
  .axis span:nth-of-type(even) { display: none }
}
