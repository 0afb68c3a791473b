.explanation { display: flex; flex-wrap: wrap; gap: 0.75rem }

.lesson, .edge-lesson {
  display: grid;
  flex: 1.3 1 17rem;
  align-content: start;
  gap: 0.4rem;
  padding: 0.8rem 1rem;
  border-radius: var(--radius);
  background: var(--band);
}

.lesson.across, .edge-lesson { flex-basis: 100% }
:is(.lesson, .edge-lesson) h3 { font-size: 1.05rem }
.lesson.followed .mistake { color: var(--bad) }
code { color: var(--ink); white-space: nowrap }
