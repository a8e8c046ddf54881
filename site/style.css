@import "stet/look";

/* The green of a card table, on warm paper. */
@palette { color: #1d6b45; gray: warm }

:root {
  --font-size: 16px;
  --font-heading: "Iowan Old Style", "Palatino Linotype", Palatino, Charter, Georgia, serif;
  --felt: radial-gradient(ellipse at 50% 30%, #27794f, #14502f);
  --on-felt: #fbf6e6;
  --brass: #e9c46a;
}

.brand { font-family: var(--font-heading); font-size: 1.2rem }
.brand svg { fill: currentColor }
h2, h3 { font-family: var(--font-heading) }
h2 { font-size: 1.35rem }
.my-account { display: flex; align-items: center; gap: .5rem; color: inherit; text-decoration: none }
.note + .with-sidebar { margin-block-start: 1.75rem }
.note { padding-inline-start: 1rem; border-inline-start: 3px solid var(--brass); white-space: pre-line; overflow-wrap: anywhere }
.message-page { justify-items: center; max-width: 32rem; margin: 15vh auto; padding-inline: 1rem; text-align: center }
.short-form { max-width: 30rem }
.field-pair { display: grid; grid-template-columns: repeat(2, minmax(0, 1fr)); gap: 1rem }

.home-cards { display: grid; grid-template-columns: repeat(auto-fit, minmax(min(22rem, 100%), 1fr)); gap: 1.25rem; margin-block-end: 1.5rem }
:is(.alert, .outstanding) + header { margin-block-start: 1.5rem }
:is(.standings, .ranking) .viewer { font-weight: 700 }
:is(.standings, .ranking) tr:has(.viewer) { --row-background: color-mix(in srgb, var(--brass) 18%, var(--background)) }

/* A table of scores is tight enough to fit a phone. */
.figures :is(th, td) { padding-inline: .5rem }
.figures .wrap { min-width: 0; overflow-wrap: anywhere }
.figures .sum { font-weight: 700 }
.ranking table { min-width: 0 !important }  /* The data table sets this on the element. */
.ranking .row-link { display: inline; height: auto; white-space: normal; text-align: start }
.ranking .opens { display: flex; justify-content: end; align-items: center; gap: .5rem }
.ranking .opens svg { color: var(--primary-text) }

.with-sidebar { display: grid; grid-template-columns: minmax(0, 1fr) 19rem; align-items: start; gap: 2rem 2.5rem }
.sign-ups > li { flex-wrap: nowrap; align-items: center; min-height: 2.75rem; padding-block: .25rem }
.sign-ups { margin: 0 }
.sign-ups b { flex: 1; font-weight: 500; line-height: 1.25; overflow-wrap: anywhere }
.sign-ups small { color: var(--muted-foreground); white-space: nowrap }
.sign-ups .owed { display: grid; justify-items: end }
.sign-ups .badge { font-size: .75rem }
.seat-button { color: #5f5b50 }
.seat-button:hover, .seat-button[aria-pressed=true] { background: #1d6b45; color: white }
.evening-title { gap: 1rem; flex: 1 1 20rem; flex-wrap: nowrap }

@media (max-width: 60rem) {
  .with-sidebar { grid-template-columns: minmax(0, 1fr) }
}

@media print {
  .with-sidebar { display: block }
  .with-sidebar > aside { display: none }

  /* A heading that sorts, and a name that opens its row, are buttons that the paper needs. */
  button:not(th *, .row-link) { display: none }

  /* Headings take as little width as they can, so that the last column stays on the sheet. */
  .shell th button { height: auto; white-space: normal }
  .shell th button * { white-space: inherit }
  .shell th button svg { display: none }
}

/* The screens that a visitor sees. */
.porch { display: grid; grid-template-columns: 1fr 1fr; min-height: 100dvh }
.porch > aside { display: grid; align-content: center; gap: 1rem; padding: 3rem clamp(1.5rem, 6vw, 6rem); background: var(--felt); color: var(--on-felt); font-size: 1.2rem }
.porch > aside > p { margin: 0 }
.porch > main { align-self: center }
.porch-title { font: 700 clamp(2rem, 5vw, 3.5rem) / 1.1 var(--font-heading) }
.suits { color: var(--brass); font-size: 2rem; font-variant-emoji: text }

@media (max-width: 48rem) {
  .porch { grid-template-columns: 1fr; align-content: start }
  .porch > aside { gap: .5rem; padding-block: 1.5rem; font-size: 1rem }
}

.sign-in { width: 100%; max-width: 24rem; margin-inline: auto }
.signed-out { visibility: hidden }
.sign-in-again { width: 26rem; border: 0; background: none; box-shadow: none }
.sign-in-again[open] { display: grid; gap: 1rem }
.sign-in-again > .row { order: -1 }
.sign-in-again::backdrop { background: var(--background) }
fieldset[name=code] { display: contents }
