.sheet { --sentence-size: clamp(1.2rem, 2.4vw, 1.75rem); margin: 0; padding: 0; list-style: none }

.cue {
  display: grid;
  grid-template-columns: 2.5rem minmax(0, 1fr) auto;
  gap: 0.5rem 1rem;
  padding-block: 1.25rem;
  border-top: 1px solid var(--border);
  break-inside: avoid;
}

.cue.used { --kind: var(--muted-foreground); color: var(--muted-foreground) }
.position { color: var(--kind); font: 800 var(--sentence-size) / 1.4 var(--font-heading); text-align: center }

.words { display: grid; gap: 0.35rem }
.words :global(.follow-up) { font-size: 1.1rem }
.badge { justify-self: start }

.results {
  columns: 25rem;
  margin: 0.25rem 0 0;
  padding: 0;
  color: var(--muted-foreground);
  font-size: 0.8rem;
  list-style: none;
}

.results li { margin: 0; break-inside: avoid }

@media (width < 40rem) {
  .cue { grid-template-columns: 1.25rem minmax(0, 1fr); column-gap: 0.5rem }
  .cue > .screen-only { grid-column: 2 }
}

@media print {
  .sheet { --sentence-size: 15pt }
  .results { columns: 2; font-size: 8pt }
  .screen-only { display: none }
}
