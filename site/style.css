@import "stet/look";

@palette { color: #3b4cca; gray: neutral }

:root {
  --radius: 10px;
  --font-size: 15px;
  --mono: ui-monospace, "SF Mono", "Cascadia Mono", Menlo, Consolas, "DejaVu Sans Mono", monospace;
  --paper: light-dark(#f6f3ec, #14151a);
  --sheet: light-dark(#fffefb, #1d1f26);
  --ink: light-dark(#23242e, #e9e8e4);
  --faint: light-dark(#66666f, #a3a4ad);
  --rule: light-dark(#e2ddd1, #343743);
  --band: light-dark(#f4f0e6, #23262f);
  --pick: light-dark(#3b4cca, #9aa8ff);
  --good: light-dark(#13744f, #5fd3a2);
  --bad: light-dark(#b93a26, #ff9580);
  --wary: light-dark(#9a5b00, #f2bd63);
}

html, body { background: var(--paper); color: var(--ink) }

.page {
  display: grid;
  grid-template-columns: minmax(0, 1fr);
  gap: 1rem;
  max-width: 80rem;
  margin-inline: auto;
  padding: 1.25rem clamp(0.6rem, 2.5vw, 2rem) 3rem;
  outline: none;
}

.masthead { display: flex; flex-wrap: wrap; align-items: end; justify-content: space-between; gap: 0.5rem 2rem }
.masthead [role="tablist"] { max-width: 100% }
.page > [role="tabpanel"] { margin: 0; padding: 0 }
.page > .alert { margin: 0 }
.masthead h1 { font-size: 1.6rem; letter-spacing: -0.02em; margin: 0 }
.masthead p { color: var(--faint); margin: 0.15rem 0 0 }

/* A sheet of paper, which holds one activity. */
.sheet {
  display: grid;
  grid-template-columns: minmax(0, 1fr);
  align-content: start;
  gap: 1rem;
  padding: clamp(0.75rem, 2vw, 1.5rem);
  border: 1px solid var(--rule);
  border-radius: 14px;
  background: var(--sheet);
}

.sheet :is(h2, h3, p) { margin: 0 }
.mono { font-family: var(--mono) }
.faint { color: var(--faint) }

.eyebrow {
  color: var(--faint);
  font-size: 0.8rem;
  font-weight: 600;
  letter-spacing: 0.06em;
  text-transform: uppercase;
}

/* The theme has its own color for what's disabled, and fading that too leaves it hard to read. */
@media (forced-colors: active) {
  button:disabled { opacity: 1 }
}
