p { margin: 0; font-size: 0.9rem }
.cue { flex: 1; min-width: 0; font-size: 0.85rem; line-height: 1.35; overflow-wrap: anywhere }
.lapsed { display: flex; align-items: center; justify-content: space-between; gap: 0.5rem }
