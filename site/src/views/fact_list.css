.findings > * { margin: 0 }
.findings { display: grid; grid-template-columns: minmax(0, 1fr); gap: 0.75rem; align-content: start; padding: 0; border: 0 }
.facts { display: grid; gap: 0.6rem; margin: 0; padding: 0; list-style: none }
.more { justify-self: center }

.filters { display: flex; flex-wrap: wrap; gap: 0.5rem; justify-content: space-between }
.filters input { flex: 1 1 8rem; width: auto; max-width: 14rem }
.kinds { max-width: 100%; overflow-x: auto }
.kinds button { flex: none }
.kinds small { color: var(--muted-foreground) }

@media (width < 40rem) {
  .filters input { max-width: none }
}
