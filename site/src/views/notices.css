.sample { max-width: none; margin: -0.75rem 0 1rem; color: var(--muted-foreground); font-size: 0.85rem; text-align: center }
.empty > :global(svg) { width: 2.5rem; height: 2.5rem; color: var(--primary-text) }
.empty h2 { font-size: 1.4rem }
.row { justify-content: center; margin-top: 1rem }

@media print {
  .sample button { display: none }
}
