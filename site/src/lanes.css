.lane { color: var(--faint); animation: appear 0.4s ease-out }
.lane.good { color: var(--good) }
.lane.bad { color: var(--bad) }

.run, .rounding, .drop, .landing, .exact { stroke: currentColor; stroke-width: 2; stroke-linecap: round }
.run { stroke-width: 2.5 }
.rounding { stroke-dasharray: 1 4 }
.drop { stroke-width: 1.25 }
.landing { fill: none }
.from { fill: currentColor }
.exact { fill: var(--sheet) }

/* The outline keeps a label readable where it crosses a tick. */
.step {
  fill: currentColor;
  font: 600 13px var(--mono);
  word-spacing: -0.3em;
  text-anchor: middle;
  paint-order: stroke;
  stroke: var(--sheet);
  stroke-width: 3;
  stroke-linejoin: round;
}

.true-total { stroke: var(--pick); stroke-width: 2; stroke-dasharray: 6 4 }

@keyframes appear {
  from { opacity: 0 }
}
