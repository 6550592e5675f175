.fact {
  display: grid;
  grid-template-columns: 3.5rem minmax(0, 1fr) auto;
  gap: 0.75rem 1rem;
  padding: 1rem 1.25rem 1rem 1rem;
  border: 1px solid var(--border);
  border-inline-start: 4px solid var(--kind);
  border-radius: var(--radius);
  background: var(--card);
}

.rarity { display: grid; align-content: start; justify-items: center }
.rarity b { color: var(--kind); font: 800 1.7rem / 1.1 var(--font-heading) }
.rarity small, .tags { font-size: 0.68rem; letter-spacing: 0.07em; text-transform: uppercase }
.rarity small, .unit, .follow-up { color: var(--muted-foreground) }

.body { display: grid; gap: 0.3rem; align-content: start }
.support { display: flex; flex-wrap: wrap; align-items: center; gap: 0.25rem 0.5rem }
.support button { color: var(--muted-foreground) }
.support button:first-child { margin-inline-start: -0.5rem }
p { margin: 0 }

.tags { display: flex; flex-wrap: wrap; gap: 0.25rem 0.75rem; font-weight: 700 }
.kind { color: var(--kind) }

.sentence { font-size: var(--sentence-size, 1.15rem); line-height: 1.4; overflow-wrap: anywhere }
.sentence strong { color: var(--kind) }

:lang(ko) { word-break: keep-all }

mark {
  padding: 0;
  background: none;
  color: inherit;
  text-decoration: underline 2px color-mix(in srgb, var(--kind) 55%, transparent);
  text-underline-offset: 0.22em;
}

.actions { display: grid; gap: 0.25rem; align-content: start }
.actions button { justify-content: start; min-width: 7.75rem }
.cued { background: var(--primary); color: var(--primary-foreground) }

.fact.used { --kind: var(--muted-foreground); background: none }
.used .support { filter: grayscale(1) }
.aired { padding-inline: 0.4em; border-radius: 3px; background: var(--muted) }

@media (width < 40rem) {
  .fact { grid-template-columns: 2.75rem minmax(0, 1fr); gap: 0.5rem; padding: 0.75rem 0.6rem }
  .actions { display: flex; flex-wrap: wrap; grid-column: 2 }
  .sentence { font-size: var(--sentence-size, 1.05rem) }
}
