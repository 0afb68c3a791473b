h2, h3, p { margin: 0 }
p { font-size: 0.85rem }

.beliefs, .edges {
  display: grid;
  grid-template-columns: repeat(auto-fit, minmax(15rem, 1fr));
  gap: 0.6rem;
  margin: 0;
  padding: 0;
  list-style: none;
}

.belief, .edge {
  --tone: var(--faint);
  display: grid;
  gap: 0.15rem;
  margin: 0;
  padding: 0.7rem 0.9rem;
  border: 1px solid var(--rule);
  border-radius: 12px;
  background: var(--sheet);
  transition: border-color 0.3s;
}

.belief.suspected { --tone: var(--wary); border-color: var(--tone) }
.belief.confirmed { --tone: var(--bad); border-color: var(--tone) }
:is(.belief, .edge).cleared { --tone: var(--good); border-color: var(--tone) }

h3 { font-size: 1rem }
q { color: var(--faint); font-style: italic }

.evidence { display: flex; flex-wrap: wrap; align-items: center; gap: 0.3rem 0.5rem; margin-top: 0.35rem }
.finding, .so-far { margin-inline-start: auto; color: var(--tone); font-size: 0.85rem; font-weight: 600 }
.marks { display: flex; gap: 3px }

.mark {
  display: grid;
  place-items: center;
  width: 18px;
  height: 18px;
  border: 1.5px dashed color-mix(in srgb, var(--faint) 55%, transparent);
  border-radius: 50%;
  color: var(--sheet);
}

.mark:is(.passed, .matched, .missed) { border: 0; background: var(--faint) }
.mark.passed { background: var(--good) }
.mark.matched { background: var(--bad) }
.mark :global(svg) { width: 12px; height: 12px; stroke-width: 3.5 }
