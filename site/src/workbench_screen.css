h2 { text-align: center; scroll-margin-top: 2rem }
.fused { text-align: center }
.steps { display: flex; flex-wrap: wrap; gap: 0.75rem }
.results { display: grid; grid-template-columns: repeat(auto-fit, minmax(9.5rem, 1fr)); gap: 0.5rem }

/* The cards share their rows, so the numbers line up however long a title or a caption is. */
.result {
  display: grid;
  grid-row: span 3;
  grid-template-rows: subgrid;
  align-items: start;
  row-gap: 0;
  justify-content: stretch;
  height: auto;
  padding: 0.55rem 0.75rem;
  border: 2px solid var(--rule);
  border-radius: var(--radius);
  background: none;
  text-align: start;
  white-space: normal;
}

.result span { font-size: 0.9rem }
.result b { font: 600 1.5rem / 1.4 var(--mono) }
.captions { display: grid }
.result small { color: var(--faint) }
.result.right { border-color: transparent; background: color-mix(in srgb, var(--good) 10%, var(--sheet)) }
.result.right b { color: var(--good) }
.result.differs b { color: var(--bad) }
.result[aria-pressed="true"] { border-color: var(--pick) }

/* The look gives a pressed button the theme's highlighted text, which needs its background too. */
@media (forced-colors: active) {
  .result[aria-pressed="true"] { border-color: Highlight; background: Highlight }
  .result[aria-pressed="true"] :is(b, small) { color: inherit }
}

.refusal { padding: 2rem 1rem; border-radius: var(--radius); background: var(--band); text-align: center }

@media (max-width: 40rem) {
  .result.right { grid-column: 1 / -1 }
}
