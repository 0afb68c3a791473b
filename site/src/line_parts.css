text { font: 13px var(--mono); text-anchor: middle }

.band { fill: none }
.band.shaded { fill: var(--band) }
.bracket { fill: none; stroke: var(--faint); opacity: 0.5 }
.gap { fill: var(--faint); font-size: 12px }

.axis { stroke: var(--ink); stroke-width: 1.5 }
.tick { stroke: var(--faint); opacity: 0.35 }
.dot { fill: var(--sheet); stroke: var(--ink); stroke-width: 1.25 }
.dot.even { fill: var(--ink) }
.label { fill: var(--ink) }

.past-the-end :is(.stub, path) { fill: none; stroke: var(--faint); stroke-width: 1.25 }
.past-the-end .stub { stroke-dasharray: 2 3 }
.past-the-end .bar { stroke: var(--ink); stroke-width: 3 }
.past-the-end .label { font-size: 16px }

.pin { color: var(--faint) }
.pin.picked, .yours { color: var(--pick) }
:is(.pin, .yours) > :is(line, circle) { fill: none; stroke: currentColor; stroke-width: 2 }

.flag rect { fill: currentColor }
.flag text { fill: var(--sheet); font-weight: 600; white-space: pre }

.overview { display: flex; flex: 1; align-items: center; gap: 0.5rem; min-width: 0 }
.overview span { color: var(--faint); font: 12px var(--mono) }
.overview svg { flex: 1; min-width: 0; height: 24px; overflow: visible; cursor: ew-resize; touch-action: pan-y }
.overview line { stroke: var(--faint); vector-effect: non-scaling-stroke }

.overview .window {
  fill: color-mix(in srgb, var(--pick) 14%, transparent);
  stroke: var(--pick);
  vector-effect: non-scaling-stroke;
}
