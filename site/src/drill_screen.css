.drill { display: grid; grid-template-columns: minmax(0, 1fr) 18rem; align-items: start; gap: 1.25rem }
.sheet { gap: 0.6rem }
.progress { display: flex; justify-content: space-between; scroll-margin-top: 2rem }

.note {
  --tone: var(--wary);
  display: flex;
  align-items: center;
  gap: 0.6rem;
  padding: 0.5rem 0.8rem;
  border-radius: var(--radius);
  background: color-mix(in srgb, var(--tone) 10%, var(--sheet));
}

.note.finished { --tone: var(--good); padding-block: 0.8rem; font-size: 1.05rem }
.note > :global(svg) { flex: none; color: var(--tone) }

aside { display: grid; gap: 0.7rem; padding-top: 0.25rem }
aside > button { justify-self: start }

@media (max-width: 60rem) {
  .drill { grid-template-columns: minmax(0, 1fr) }
}
