.close-up {
  display: grid;
  flex: 1 1 14rem;
  align-content: start;
  gap: 0.3rem;
  padding: 0.8rem 1rem;
  border: 1px solid var(--rule);
  border-radius: var(--radius);
}

/* Each order gets a row of its own. */
.close-up.paired { flex-basis: max(14rem, 40%) }

h3 { font-size: 1.05rem }
svg { width: 100%; max-width: 19rem; justify-self: center }
text { fill: var(--ink); font: 13px var(--mono); text-anchor: middle }
.note { fill: var(--faint); font-size: 11px }
.last { fill: var(--ink); font-weight: 700 }

.axis { stroke: var(--ink); stroke-width: 1.25 }
.halfway { stroke: var(--faint) }
.arrow { fill: none; stroke: var(--good); stroke-width: 2; stroke-dasharray: 1 4; stroke-linecap: round }
.exact, .ring { fill: var(--sheet); stroke: var(--good); stroke-width: 2 }
.point { fill: var(--sheet); stroke: var(--ink); stroke-width: 1.25 }
.point.even { fill: var(--ink) }
.bar { stroke: var(--ink); stroke-width: 3 }
.kept .value { fill: var(--good); font-weight: 700 }

.binary .mono { color: var(--ink) }
mark { padding: 0 1px; border-left: 1.5px solid var(--bad); border-radius: 0; background: none; color: var(--bad) }

/* Forced colors would make a mark black, for the yellow background that this one doesn't have. */
mark { forced-color-adjust: none }
