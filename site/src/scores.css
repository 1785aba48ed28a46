.scores { display: grid; grid-template-columns: 1fr 1fr; gap: 0.6rem }

.score {
  display: grid;
  gap: 0.15rem;
  padding: 0.6rem 0.75rem;
  border: 2px solid transparent;
  border-radius: 12px;
  background: var(--paper-shade);
  transition: border-color 0.3s;
}

.player { --side: var(--player-ink) }
.rival { --side: var(--rival-ink) }
.on-turn { border-color: var(--side) }

h2 { color: var(--side); font: 700 1rem/1.2 var(--font-heading); white-space: nowrap }
.height b { font: 700 1.6rem/1.1 var(--font-letters) }
.room { color: var(--faint-ink); font-size: 0.85rem }

.gauge { display: flex; gap: 1.5px; height: 0.6rem; align-items: center }
.gauge i { flex: 1; height: 2px; border-radius: 1.5px; background: var(--rule); transition: 0.4s }
.gauge .built { height: 100%; background: var(--side) }
.gauge .free { height: 100%; background: color-mix(in srgb, var(--side) 30%, transparent) }

@variant phone {
  .score { grid-template-columns: auto 1fr; align-items: baseline; padding: 0.3rem 0.5rem }
  h2, .gauge { grid-column: 1 / -1 }
  .gauge { order: 1 }
  .height { font-size: 0.75rem }
  .height b { font-size: 1.15rem }
  .room { font-size: 0.75rem; text-align: end }
}

@variant short-phone {
  .score { gap: 0 0.15rem; padding-block: 0.1rem }
  h2 { font-size: 0.9rem; line-height: 1.1 }
  .height, .room { line-height: 1.2 }
}

/* In the narrowest panels, this keeps the height and the room on one line. */
@variant narrow-scores {
  .scores { gap: 0.3rem }
  .score { padding-inline: 0.3rem }
  .height, .room { font-size: 0.7rem }
  .height b { font-size: 1rem }
}

/* A high-contrast theme drops backgrounds, and draws a transparent border. There a built floor is
   solid, room is hollow, and a lost floor is a dash. */
@media (forced-colors: active) {
  .score:not(.on-turn) { border: 1px dotted; margin: 1px }
  .gauge i { forced-color-adjust: none; background: GrayText }
  .gauge .built { background: CanvasText }
  .gauge .free { background: none; box-shadow: inset 0 0 0 1px CanvasText }
}
