.number-line { display: grid; grid-template-columns: minmax(0, 1fr); gap: 0.4rem }

/* A finger can still scroll the page up and down. Sideways drags and pinches are the line's. */
#line { border-radius: 6px; cursor: grab; touch-action: pan-y; user-select: none }
#line.pickable { cursor: pointer }
#line svg { display: block }

.controls { display: flex; align-items: center; gap: 1rem }
.zoom > :global(*) { position: static; flex-direction: row }

.legend {
  display: flex;
  flex-wrap: wrap;
  gap: 0.1rem 1rem;
  margin: 0;
  padding: 0;
  color: var(--faint);
  font-size: 0.8rem;
}

.legend li { display: flex; align-items: center; gap: 0.35rem; margin: 0 }
.legend .hint { margin-inline-start: auto }
.legend i { width: 9px; height: 9px; border: 1.5px solid var(--ink); border-radius: 50% }
.legend .even { background: var(--ink) }
.legend .exact { border-radius: 0; rotate: 45deg }
.legend .total { width: 0; height: 14px; border: 0; border-left: 2px dashed var(--pick); border-radius: 0 }

/* Forced colors leave the line's picture alone, so its keys have to keep their colors too. */
.legend i { forced-color-adjust: none }

@media (max-width: 40rem) {
  .legend .hint { display: none }
}
