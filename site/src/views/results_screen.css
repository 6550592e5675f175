.when { white-space: nowrap }
.when small { display: inline; color: var(--muted-foreground) }
.winner { font-weight: 700 }
.buttons { display: inline-flex }
.games { display: inline-flex; flex-wrap: wrap; gap: 0.2rem }

/* A game has its winner's color, and an edge on its winner's side. */
.game {
  padding: 0.05rem 0.4rem;
  border: 0 solid var(--side);
  border-radius: 3px;
  background: color-mix(in srgb, var(--side) 13%, transparent);
  font-size: 0.78rem;
  white-space: nowrap;
}

.game[data-side="blue"] { border-left-width: 3px }
.game[data-side="red"] { border-right-width: 3px }
