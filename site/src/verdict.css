.verdict {
  --tone: var(--bad);
  display: grid;
  grid-template-columns: auto minmax(0, 1fr) auto;
  align-items: center;
  gap: 0.75rem;
  padding: 0.8rem 1rem;
  border-radius: var(--radius);
  background: color-mix(in srgb, var(--tone) 9%, var(--sheet));
}

.verdict.right { --tone: var(--good) }
.verdict > :global(svg) { width: 1.75rem; height: 1.75rem; color: var(--tone) }
h3 { color: var(--tone); font-size: 1.1rem }

@media (max-width: 40rem) {
  button { grid-column: 1 / -1 }
}
