.crystal {
  display: block;
  width: 100%;
  background: radial-gradient(at 25% 10%, #fff3, transparent 70%), var(--ground);
}
.ring {
  fill: color-mix(in oklab, var(--hot) var(--warmth), var(--cool));
  stroke: color-mix(in oklab, var(--ground) 45%, transparent);
  stroke-width: .35;
}
.ring:first-of-type { filter: drop-shadow(0 0 3px #0007) }
.needles { fill: none; stroke-width: .35 }
.glint { stroke: #fff; opacity: .28 }
.shade { stroke: var(--cool); opacity: .3 }
.unknown { fill: none; stroke: #ff7a1a; stroke-width: 1.2; stroke-dasharray: 3 2 }

text { fill: #fff; font-size: var(--label-size, 6px) }
.blank { font-size: 11px; text-anchor: middle; dominant-baseline: central }
.ring-number rect { fill: var(--ground); stroke: #fff; stroke-width: .4 }
.ring-number text { font-size: 5.5px; text-anchor: middle; dominant-baseline: central }
.pointer path { stroke: #fff; stroke-width: .35 }
.pointer .outline { stroke: var(--ground); stroke-width: .9 }
.pointer circle { fill: #fff; stroke: var(--ground); stroke-width: .35 }
.scale-bar rect { fill: #fff }
