.score-sheets { display: grid; grid-template-columns: repeat(auto-fill, minmax(min(22rem, 100%), 1fr)); align-items: start; gap: 1.25rem }
.score-sheets > .card { min-width: 0; padding: 1rem; break-inside: avoid }
.score-sheets h3 { margin: 0 }
.actions:not(:has(button)) { display: none }
