.tables { display: grid; grid-template-columns: repeat(auto-fill, minmax(min(19rem, 100%), 1fr)); gap: 1.25rem }
.table { display: grid; align-content: start; gap: .75rem; padding: 1rem 1.125rem; border: .4rem solid #6b4526; border-radius: 1.5rem; background: var(--felt); color: var(--on-felt); box-shadow: inset 0 0 1rem #0005; break-inside: avoid }
.table > h3 { margin: 0; color: var(--brass); font-size: 1.25rem; text-align: center }
.repeats { margin: 0; font-size: .8rem; text-align: center; overflow-wrap: anywhere }

.seats { display: flex; flex-wrap: wrap; justify-content: center; gap: .625rem; margin: 0; padding: 0; list-style: none }
.seats > li { position: relative; display: grid; align-content: space-between; width: calc(50% - .3125rem); min-height: 5.5rem; padding: .4rem .65rem .5rem; border-radius: .5rem; background: #fffdf6; color: #20201c; box-shadow: 0 2px 5px #0006; color-scheme: light; overflow-wrap: anywhere }
.seats b { font: 700 1rem / 1.2 var(--font-heading) }
.seats small { color: #5f5b50 }
.seats > .mine { background: #fff1c2; outline: 3px solid var(--brass) }
.seats > .no-show { background: #d9dccf; box-shadow: none }
.no-show b { text-decoration: line-through }
.suit { font-size: 1.2rem; line-height: 1.3; font-variant-emoji: text }
.red { color: #b3261e }
.control { position: absolute; inset-block-start: .25rem; inset-inline-end: .25rem }

.waiting { display: grid; gap: .5rem; padding: 1rem 1.25rem; border: 1px dashed var(--input); border-radius: 1rem }
.waiting > * { margin: 0 }
.waiting li { padding-block: .125rem }
.waiting small { margin-inline-start: .75rem; color: var(--muted-foreground) }
.waiting .mine b { color: var(--primary-text) }
.waiting p { font-size: .875rem }

@media print {
  .table { border: 1px solid; background: none; color: inherit; box-shadow: none }
  .table > h3 { color: inherit }
  .seats > li { border: 1px solid #999; box-shadow: none }
  .control { display: none }
}
