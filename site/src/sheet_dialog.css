.typed-line { display: grid; grid-template-columns: 2.75rem minmax(0, 3fr) repeat(2, minmax(0, 2fr)); align-items: end; gap: .125rem .5rem }
.typed-line > b { grid-column: span 2; overflow-wrap: anywhere }
.typed-line > output { grid-column: span 2; color: var(--primary-text); font-weight: 600; text-align: end }
.typed-line > button { width: 2.75rem; height: 2.75rem }
.typed-line > button[aria-pressed=true] { background: #b3261e; color: white }
.typed-line label { gap: .125rem; color: var(--muted-foreground); font-size: .8rem }
.typed-line input { width: 100%; min-width: 0; height: 2.75rem; color: var(--foreground); font-size: 1rem }
