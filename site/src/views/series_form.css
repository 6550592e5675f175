.series-form { width: min(48rem, 100vw - 1rem); max-width: none; padding-bottom: 0 }
form { max-width: none; gap: 0.85rem }
h2 { margin: 0 }

.pair { display: grid; grid-template-columns: repeat(2, minmax(0, 1fr)); gap: 0.6rem 1rem; align-items: start }
.when { column-gap: 0.5rem }
.when label { gap: 0.3rem; font-size: 0.85rem; font-weight: 600 }

.game { padding: 0.6rem 0.85rem 0.85rem; border: 1px solid var(--border); border-radius: var(--radius) }

h3 {
  display: flex;
  grid-column: 1 / -1;
  align-items: center;
  justify-content: space-between;
  margin: 0;
  font-size: 0.95rem;
}

.winner button { display: block; flex: 1; min-width: 0; overflow: hidden; text-overflow: ellipsis }
.winner [aria-pressed="true"] { background: var(--side); color: var(--background) }

.progress { display: flex; flex-wrap: wrap; align-items: center; gap: 0.5rem 0.75rem; font-size: 0.85rem }
.progress output { font: 800 1.4rem / 1 var(--font-heading) }
.progress button { margin-inline-start: auto }

/* Save, and the reason that it was refused, stay in sight however many games there are. */
footer {
  position: sticky;
  bottom: 0;
  align-items: center;
  justify-content: end;
  margin: 0;
  padding-block: 0.85rem;
  border-top: 1px solid var(--border);
  background: var(--popover);
}

footer p { flex: 1 1 14rem; margin: 0 }

@media (width < 40rem) {
  .pair:not(.when) { grid-template-columns: minmax(0, 1fr) }
}
