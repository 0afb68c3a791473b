.prompt { display: grid; gap: 0.5rem; min-height: 6rem; align-content: center; text-align: center }
.prompt h2 { font-size: 1.25rem }
.prompt .equation { font: 600 clamp(1.5rem, 6vw, 2.6rem) / 1.3 var(--mono); word-spacing: -0.2em }

.blank {
  display: inline-block;
  min-width: 2.6ch;
  padding-inline: 0.3ch;
  border: 2px dashed var(--faint);
  border-radius: 12px;
  color: var(--faint);
}

.blank.filled { border: 2px solid var(--pick); color: var(--pick) }
.blank.revealed { border-color: var(--good); color: var(--good) }

.orders { display: grid; grid-template-columns: repeat(auto-fit, minmax(13rem, 1fr)); gap: 0.5rem }

.orders label {
  display: grid;
  grid-template-columns: auto 1fr;
  align-items: center;
  gap: 0 0.7rem;
  padding: 0.5rem 0.8rem;
  border: 2px solid var(--rule);
  border-radius: var(--radius);
  text-align: start;
  opacity: 1;
}

.orders input { grid-row: span 2 }
.orders span { color: var(--faint); font-size: 0.85rem }
.orders strong { color: var(--ink); font-size: 1.1rem }
.orders label:has(:enabled) { cursor: pointer }
.orders label:has(:checked) { border-color: var(--pick) }
.orders label.wrong:has(:checked) { border-color: var(--bad) }
.orders label.right { border-color: var(--good); background: color-mix(in srgb, var(--good) 9%, var(--sheet)) }
