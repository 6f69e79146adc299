.hold-row {
  flex: 1;
  min-width: 0;
  display: grid;
  grid-template-columns: auto minmax(0, 5fr) minmax(0, 4fr) 6.75rem auto;
  gap: .25rem .5rem;
  align-items: baseline;
}
.hold-row > button { align-self: center }
.unit { padding-inline-end: .5rem; color: var(--muted-foreground) }
.gain, .running-total { text-align: end; font-variant-numeric: tabular-nums }
.running-total { margin-inline-start: auto }
.hold-outcome {
  grid-column: 1 / -1;
  display: flex;
  flex-wrap: wrap;
  align-items: baseline;
  gap: 0 1rem;
  max-width: none;
  margin: 0;
}

@media (max-width: 34rem) {
  .hold-row { grid-template-columns: minmax(8rem, 5fr) minmax(0, 4fr) auto }
  .hold-number { grid-area: 1 / 1 }
  .gain { grid-area: 1 / 1 / 2 / 3 }
  .hold-row input { padding-inline-end: 0 }
  .hold-row > button { grid-area: 1 / 3 }
  .hold-row > div:last-of-type { grid-column: span 2 }
}
