.account { display: grid; gap: 0.25rem; padding: 0.5rem 0.6rem; border-radius: 12px; background: var(--paper-shade) }
h3 { margin: 0; font: 700 1rem/1.2 var(--font-heading) }
.player h3 { color: var(--player-ink) }
.rival h3 { color: var(--rival-ink) }
dl { display: grid; grid-template-columns: repeat(5, 1fr); gap: 0.2rem; margin: 0; text-align: center }
dt { color: var(--faint-ink); font-size: 0.75rem; font-weight: 400; white-space: nowrap }
dd { margin: 0; font: 700 1.15rem/1.2 var(--font-letters) }
