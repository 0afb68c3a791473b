.number-line { display: grid; grid-template-columns: minmax(0, 1fr); gap: 0.4rem }

/* A finger can still scroll the page up and down. Sideways drags and pinches are the line's. */
#line { border-radius: 6px; cursor: grab; touch-action: pan-y; user-select: none }
#line.pickable { cursor: pointer }
#line svg { display: block }

.controls { display: flex; align-items: center; gap: 1rem }
.zoom > :global(*) { position: static; flex-direction: row }
