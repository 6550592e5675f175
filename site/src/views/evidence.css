.evidence {
  display: grid;
  grid-template-columns: minmax(0, 1fr);
  grid-column: 1 / -1;
  gap: 0.5rem;
  padding-top: 0.25rem;
  border-top: 1px solid var(--border);
  font-size: 0.85rem;
}

.evidence :global(:is(td, th)) { height: auto; padding-block: 0.3rem; font-size: 0.82rem }
.evidence :global(tr) { --row-background: transparent; height: auto }
h3 { margin: 0.5rem 0 0; font-size: 0.85rem }

.workings { display: grid; gap: 0.15rem; margin: 0; padding: 0; list-style: none }
.workings li { display: grid; grid-template-columns: 2.5rem 1fr; color: var(--muted-foreground) }
.workings b { color: var(--foreground); font-variant-numeric: tabular-nums }
