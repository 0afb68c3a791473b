.asking { display: grid; grid-template-columns: minmax(0, 1fr); gap: 0.9rem }

.actions { display: flex; align-items: center; gap: 1rem }
.actions > button { margin-inline-start: auto; min-width: 7rem }
.nudge { display: flex; align-items: center; gap: 0.4rem }
.reading { padding-inline-start: 0.4rem }
