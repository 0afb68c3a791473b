.terms, .tools { display: flex; flex-wrap: wrap; align-items: center; justify-content: center; gap: 0.4rem }
.terms { gap: 0.25rem; font: 600 clamp(1rem, 3vw, 1.7rem) var(--mono) }
select { width: auto; height: auto; padding-block: 0.3rem; font: inherit; field-sizing: content }
option { font-size: 1rem }
.tools button { max-width: 100%; height: auto; white-space: normal }

@media (max-width: 40rem) {
  select { padding-inline: 0.6rem; background-image: none }
}
