.anatomy { display: flex; flex-wrap: wrap; align-items: center; gap: 1rem 3rem }
.about { display: grid; flex: 1 1 20rem; gap: 0.5rem }
.decoder { display: grid; flex: 1 1 20rem; justify-items: center; gap: 0.4rem; text-align: center }
.fields { display: flex; gap: 1rem }

fieldset { --tone: var(--pick); display: flex; flex-direction: row; gap: 4px; margin: 0; padding: 0; border: 0 }
fieldset.exponent { --tone: var(--wary) }
legend { margin-bottom: 0.2rem; color: var(--tone) }

.bit {
  width: clamp(2.3rem, 10vw, 3rem);
  height: 3.4rem;
  border: 2px solid var(--tone);
  border-radius: 8px;
  color: var(--tone);
  font: 600 1.6rem var(--mono);
  text-align: center;
}

.bit[aria-pressed="true"] { background: var(--tone); color: var(--sheet) }

.formula { font-size: 1.5rem }
.power { color: var(--wary) }
.significand { color: var(--pick) }

.stretches { display: grid; gap: 3px }
.stretch { display: grid; grid-template-columns: 8rem repeat(8, minmax(0, 1fr)); align-items: center; gap: 3px }
.stretch button { padding: 0.3rem 0; border-radius: 6px; background: var(--band); font-family: var(--mono); text-align: center }
.stretch button:hover { background: var(--rule) }
.stretch button[aria-pressed="true"] { background: var(--pick); color: var(--sheet) }

@media (max-width: 44rem) {
  .stretch { grid-template-columns: repeat(4, minmax(0, 1fr)) }
  .stretch > span { grid-column: 1 / -1; margin-top: 0.5rem }
}
