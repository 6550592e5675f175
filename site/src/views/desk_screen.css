.desk { display: grid; grid-template-columns: minmax(0, 1fr) 19rem; gap: 1.25rem; align-items: start }
aside { display: grid; grid-template-columns: minmax(0, 1fr); gap: 0.75rem }

@media (width < 60rem) {
  .desk { grid-template-columns: minmax(0, 1fr) }
}
