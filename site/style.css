@import "stet/look";

@palette { color: #5b4be0; gray: cool }

:root {
  --won: light-dark(#0b7a53, #3ddc9c);
  --lost: light-dark(#c2284a, #ff7d96);
}

/* Each kind of fact has a color, which the elements inside it read as --kind. */
[data-kind="streak"] { --kind: var(--won) }
[data-kind="drought"] { --kind: var(--lost) }
[data-kind="record"] { --kind: light-dark(#a35a00, #ffc14d) }
[data-kind="milestone"] { --kind: light-dark(#5b4be0, #b0a6ff) }
[data-kind="first"] { --kind: light-dark(#0a6fa8, #62c8ff) }

[data-side="blue"] { --side: light-dark(#1743b8, #8fb0ff) }
[data-side="red"] { --side: light-dark(#c21f45, #ff7d96) }

.shell > header { background: #0d1020 }
.languages button { font-size: 0.75rem; font-weight: 700; text-transform: uppercase }
.brand svg { color: #ffc14d }

@media print {
  .shell > header { display: none }
}

.pips { display: flex; flex-wrap: wrap; align-items: center; gap: 3px }

/* A game is a square and a series is a circle, so that the two are never mistaken. */
.pip {
  --result: #c2284a;
  display: grid;
  place-items: center;
  width: 1.3rem;
  height: 1.3rem;
  border: 1px solid var(--result);
  border-radius: 3px;
  background: var(--result);
  color: white;
  font-size: 0.65rem;
  font-weight: 700;
  line-height: 1;
  cursor: default;
}

.pip.won { --result: #0b8259 }
.pip.step { --result: #5b4be0; width: auto; padding-inline: 0.35rem }
.pip.whole { border-radius: 50% }
.pip.outside { margin-inline-end: 5px; background: none; color: var(--muted-foreground) }

.pip.next {
  border: 1px dashed var(--muted-foreground);
  background: none;
  color: var(--muted-foreground);
}

/* A card in the column beside the facts. */
.panel {
  display: grid;
  grid-template-columns: minmax(0, 1fr);
  gap: 0.85rem;
  padding: 1rem;
  border: 1px solid var(--border);
  border-radius: var(--radius);
  background: var(--card);
}

.panel h2 { margin: 0; font-size: 1rem }

.names { display: grid; grid-template-columns: minmax(0, 1fr); gap: 0.3rem }
.names > span { font-size: 0.85rem; font-weight: 600 }
.names[data-side] > span { color: var(--side) }
