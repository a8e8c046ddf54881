.next, .season { display: grid; align-content: start; gap: .5rem; padding: 1.5rem; border-radius: 1.25rem; overflow-wrap: anywhere }
.next > *, .season > * { margin: 0 }
.next { position: relative; isolation: isolate; overflow: hidden; border: .4rem solid #6b4526; padding: 1.1rem 1.25rem; background: var(--felt); color: var(--on-felt); box-shadow: inset 0 0 1rem #0005 }
.next::after { content: "♣" / ""; position: absolute; z-index: -1; inset: -2rem 1rem auto auto; color: #ffffff12; font-size: 13rem; line-height: 1.2; font-variant-emoji: text }
.next > a { justify-self: start; margin-block-start: .5rem; color: var(--brass); text-decoration-color: currentColor }
.season { --bar-height: 1rem }
.season > a { justify-self: start; font-weight: 600 }
.season > .detail, .season > .eyebrow { color: var(--muted-foreground) }
.season > .warning { font-size: .875rem }
.eyebrow { font-size: .8rem; font-weight: 600; letter-spacing: .08em; text-transform: uppercase }
.next > .eyebrow { color: var(--brass) }
.headline { font: 700 clamp(1.6rem, 3vw, 2.25rem) / 1.15 var(--font-heading) }
