.findings { display: grid; gap: 0.75rem; align-content: start; padding: 0; border: 0 }
.facts { display: grid; gap: 0.6rem; margin: 0; padding: 0; list-style: none }
.more { justify-self: center }
