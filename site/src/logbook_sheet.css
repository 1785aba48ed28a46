/* The sheet keeps its size, so a row that the rival adds can't move the others. */
.logbook { display: flex; flex-direction: column; width: min(100%, 34rem); max-width: none; padding: 0; overflow: hidden }
.heading { display: flex; align-items: center; justify-content: space-between; gap: 0.6rem; margin: 0; padding: 0.6rem 1rem }
h2 { font: 700 1.5rem/1.2 var(--font-heading) }
.leaves { flex: 1; min-height: 0; margin: 0; padding: 0.25rem 1rem 1rem; overflow-y: auto; scroll-padding-block: 3rem; outline-offset: -2px }
.accounts { display: grid; grid-template-columns: repeat(auto-fit, minmax(19rem, 1fr)); gap: 0.5rem; margin-bottom: 0.75rem }

.moves { --row-background: var(--paper); margin: 0; padding: 0 }
.moves :global(:is(th, td)) { padding: 0.35rem 0.4rem; border-color: var(--rule); white-space: normal }
.moves :global(th) { background: var(--paper); color: var(--faint-ink) }
.moves :global(tr:has(.costly)) { --row-background: color-mix(in srgb, var(--costly) 10%, var(--paper)) }
.moves :global(td:has(.costly)) { box-shadow: inset 3px 0 var(--costly) }

.by-player { color: var(--player-ink) }
.by-rival { color: var(--rival-ink) }
b { font-family: var(--font-letters) }
.moves button { box-shadow: inset 0 0 0 1px var(--faint-ink) }
.no-loss { color: var(--faint-ink) }
.loss { display: inline-flex; align-items: center; gap: 0.1rem; color: var(--costly); font-weight: 700; vertical-align: middle; white-space: nowrap }
.loss :global(svg) { flex: none; fill: currentColor }

@variant narrow-logbook {
  .heading, .leaves { padding-inline: 0.5rem }
  .moves { font-size: 0.8rem }
  .moves :global(:is(th, td)) { padding-inline: 0.3rem 0.1rem }
}

/* Held sideways, a phone has the accounts side by side, to leave room for the rows. */
@variant low {
  .logbook { width: min(100%, 44rem) }
}
