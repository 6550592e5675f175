.rename-form { width: min(28rem, 100vw - 1rem); max-width: none }
form { max-width: none; gap: 0.85rem }
h2, p { margin: 0 }
label { gap: 0.3rem; font-size: 0.85rem; font-weight: 600 }
label input { font-weight: 400 }
output { min-height: 1lh; font-weight: 600 }
footer { justify-content: end }
form > small { margin-top: -0.5rem }
