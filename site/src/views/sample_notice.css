.sample { max-width: none; margin: 0; color: var(--muted-foreground); font-size: 0.85rem; text-align: center }
.row { justify-content: center }

@media print {
  .sample button { display: none }
}
