.label-fields, .ring-fields { display: grid; gap: 1rem; align-items: start }

@media (min-width: 44rem) {
  .label-fields { grid-template-columns: 10rem 2fr 1fr }
  .ring-fields { grid-template-columns: 10rem 1fr }
  .year-hint { margin-top: 1.7rem }
}

.ring-list { min-height: 0 }
.hint { font-size: 0.875rem }

/* Rows of ten or twenty keep each decade in the same columns, as on a tally sheet. */
.ring-picker { display: grid; grid-template-columns: repeat(10, 1fr); gap: 2px }
@media (min-width: 44rem) { .ring-picker { grid-template-columns: repeat(20, 1fr) } }

.ring-picker button {
  min-width: 0;
  padding: 0.4rem 0;
  border-radius: 0.25rem;
  background: var(--muted);
  color: var(--muted-foreground);
  font-size: 0.75rem;
  font-variant-numeric: tabular-nums;
  text-align: center;
}

.ring-picker button:nth-child(10n) { font-weight: 700 }
.ring-picker button:hover { outline: 1px solid var(--primary) }
.ring-picker button[aria-pressed=true] { background: var(--primary); color: var(--primary-foreground) }
