.evenings { margin: 0; padding: 0; border: 1px solid var(--border); border-radius: var(--radius); background: var(--card); list-style: none }
.evenings > li { position: relative; display: flex; flex-wrap: wrap; align-items: center; gap: .5rem 1rem; padding: .875rem 1rem }
.evenings > li + li { border-top: 1px solid var(--border) }
.about { display: grid; flex: 1 1 12rem; min-width: 0; overflow-wrap: anywhere }
.about > a { justify-self: start; color: inherit; font: 600 1.125rem / 1.4 var(--font-heading); text-decoration: none }
.about > a::after { content: ""; position: absolute; inset: 0 }
.about > a > :global(svg) { margin-inline-start: .25rem; color: var(--muted-foreground); vertical-align: -.2em }
.evenings > li:hover { background: color-mix(in srgb, var(--accent) 40%, transparent) }
.evenings :global(button) { position: relative; min-width: 6.25rem; margin-inline-start: auto }
.about > small { color: var(--muted-foreground) }
.canceled .about > a { color: var(--muted-foreground); text-decoration: line-through }
.canceled .date-card { opacity: .5 }

.date-card { display: grid; flex: none; place-content: center; width: 2.75rem; height: 3.6rem; border: 1px solid #d8cfb8; border-radius: .4rem; background: #fffdf6; color: #20201c; box-shadow: 0 1px 2px #0002; text-align: center; line-height: 1.1 }
.date-card > span { color: #b3261e; font-size: .7rem; font-weight: 700; letter-spacing: .05em; text-transform: uppercase }
.date-card > b { font: 700 1.5rem / 1.1 var(--font-heading) }
