.scoreboard {
  display: grid;
  grid-template-columns: 1fr auto 1fr;
  align-items: center;
  gap: 1rem 2rem;
  padding: 1.5rem 2rem;
  border-radius: calc(var(--radius) * 2);
  color: white;
  background:
    linear-gradient(105deg, #1743b8 0 4%, #12265f 4% 37%, transparent 37%),
    linear-gradient(285deg, #c21f45 0 4%, #5a1429 4% 37%, transparent 37%),
    #0d1020;
}

.corner {
  display: grid;
  gap: 0.5rem;
  justify-items: start;
  min-width: 0;
  padding-inline: 1.5rem;
}

.corner[data-side="red"] { justify-items: end }

select {
  field-sizing: content;
  width: auto;
  max-width: 100%;
  height: auto;
  padding-block: 0.25rem;
  border-color: #ffffff40;
  background-color: #ffffff12;
  color: inherit;
  font: 800 clamp(1.05rem, 2.1vw, 1.7rem) / 1.3 var(--font-heading);
  text-overflow: ellipsis;
}

option { background: #0d1020; font-size: 1rem; font-weight: 400 }
option:disabled { color: #ffffff70 }

.form { display: flex; flex-wrap: wrap; align-items: center; gap: 0.25rem 0.6rem }
.corner[data-side="red"] .form { flex-direction: row-reverse }
.form small { color: #ffffffc0 }

.middle { display: grid; gap: 0.5rem }
.middle button { justify-self: center }

.head-to-head { display: grid; gap: 0.5rem; margin: 0; text-align: center }
.head-to-head div { display: flex; flex-direction: column-reverse }
dt { color: #ffffffb0; font-size: 0.7rem; letter-spacing: 0.08em; text-transform: uppercase }
dd { margin: 0; font: 700 1.2rem / 1.2 var(--font-heading); font-variant-numeric: tabular-nums }
[data-unit="series"] dd { font-size: 2.6rem; font-weight: 800; line-height: 1 }

@media (width < 52rem) {
  .scoreboard {
    grid-template-columns: 1fr;
    padding: 1rem;
    background: linear-gradient(175deg, #12265f 0 34%, #0d1020 34% 66%, #5a1429 66%);
  }

  .corner { padding: 0 }
  .middle { padding-block: 0.75rem }
  .head-to-head { grid-auto-flow: column; align-items: end }
  [data-unit="series"] dd, dd { font-size: 1.8rem; line-height: 1.1 }
}
