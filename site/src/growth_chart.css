.chart { --line: var(--primary-text); --tile: light-dark(#c4692f, #e69a62); margin: 0 }
/* hold_labels.stet counts on the width that this leaves on a phone. */
.plot { padding: .5rem 0 1.9rem 2.25rem }
.plot > svg { display: block; width: 100%; height: var(--chart-height, 18rem) }
svg { overflow: visible }

.sparkline { --line: currentColor; display: block; width: 100%; height: 6.5rem }

.unit, figcaption { font-size: .8rem; color: var(--muted-foreground) }
.unit.across { max-width: none; text-align: center }
.tick { font-size: .78rem; fill: var(--muted-foreground) }
.tick.up { text-anchor: end; dominant-baseline: central }
.tick.across { text-anchor: middle }
line.grid { stroke: var(--border) }
rect.untested { fill: var(--accent); opacity: .6 }

polyline {
  fill: none;
  stroke: var(--line);
  stroke-width: 2;
  stroke-linejoin: round;
  vector-effect: non-scaling-stroke;
}
polygon { fill: var(--line); opacity: .1 }
/* The outline keeps a range in view even if it's flat, or its points are a degree apart. */
.band, .bar {
  fill: var(--line);
  stroke: var(--line);
  stroke-width: 2;
  stroke-linejoin: round;
  vector-effect: non-scaling-stroke;
  opacity: .22;
}
circle.average { fill: var(--line) }
circle.tile { fill: var(--tile); fill-opacity: .6 }
circle.bare { fill: var(--card); stroke: var(--tile); stroke-width: 1.5 }
circle.hold { fill: var(--tile); stroke: var(--card); stroke-width: 2 }
/* hold_labels.stet counts on this size. The outline keeps the line from crossing out a number. */
text.hold {
  fill: var(--foreground);
  stroke: var(--card);
  stroke-width: 3;
  stroke-linejoin: round;
  paint-order: stroke;
  font-size: .8rem;
  font-weight: 600;
  text-anchor: middle;
  pointer-events: none;
}

figcaption { display: flex; flex-wrap: wrap; gap: .25rem 1.25rem; margin-top: .75rem }
figcaption p { flex-basis: 100%; max-width: none; margin: 0 }
.key { display: inline-flex; align-items: center; gap: .4rem }
.key::before { content: ""; box-sizing: border-box; width: .75rem; height: .75rem }
.key.average::before { height: 2px; background: var(--line) }
.key.range::before { background: var(--line); opacity: .22 }
.key.tile::before { border-radius: 50%; background: var(--tile); opacity: .6 }
.key.bare::before { border-radius: 50%; border: 1.5px solid var(--tile) }
.key.untested::before { background: var(--accent) }
