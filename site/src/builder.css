.builder, .speller { display: grid; gap: 0.7rem }

.tiles {
  display: grid;
  grid-template-columns: 1fr auto 1fr;
  gap: 0.3rem 0.6rem;
  align-items: center;
  border-radius: 12px;
  outline: none;
}

.caption { grid-column: 1; color: var(--faint-ink); font-size: 0.75rem; line-height: 1.15; text-align: end }
.draft, .beneath { display: flex; gap: 0.3rem }

.tile {
  position: relative;
  display: grid;
  place-items: center;
  width: 3.4rem;
  height: 3.4rem;
  border-radius: 10px;
  font: 700 1.7rem/1 var(--font-letters);
}

.beneath .tile { height: 2.6rem; background: #c8432f; color: #fff6e3; font-size: 1.45rem }
.blank { border: 2px dashed var(--rule); color: var(--faint-ink); font-size: 0.85rem; font-weight: 500 }
.blank.next { border-color: var(--player-ink); color: var(--player-ink) }
.tiles:focus-visible .next { border-style: solid }
.filled { border: 2px solid #33263a; background: #ffe9ae; color: #33263a; animation: pop 0.15s }
.filled small { position: absolute; right: 0.2rem; bottom: 0.15rem; color: inherit; font-size: 0.65rem }
.filled.dips { border-color: #b3202f; background: #ffdcdc; color: #b3202f }
.refused { animation: shake 0.35s }

.advice { display: grid; place-items: center; min-height: 2.6em; line-height: 1.3; text-align: center }
.tone-good { color: var(--good); font-weight: 600 }
.tone-costly { color: var(--costly); font-weight: 600 }
.tone-bad { color: var(--bad); font-weight: 600 }

.keys { display: grid; grid-template-columns: repeat(9, 1fr); gap: 0.25rem }

.keys button {
  display: grid;
  place-items: center;
  height: 2.5rem;
  min-height: 0;
  padding: 0;
  border-radius: 8px;
  background: var(--paper-shade);
  box-shadow: 0 2px 0 var(--rule);
  color: var(--ink);
  font: 600 1.05rem/1 var(--font-letters);
  touch-action: manipulation;
}

.keys .lit { background: #ffdf8c; box-shadow: 0 2px 0 #d9a93a; color: #33263a }
.keys button:active { translate: 0 2px; box-shadow: none }
.keys [aria-disabled="true"] { background: none; box-shadow: none; opacity: 0.3 }

.actions { display: flex; gap: 0.4rem }
.actions button { min-height: 2.75rem }
.build { flex: 1; font-size: 1rem }

.lights { justify-self: center; color: var(--faint-ink); font-size: 0.85rem; font-weight: 400 }

@keyframes pop { from { scale: 0.8 } }

@keyframes shake {
  20%, 60% { translate: -6px }
  40%, 80% { translate: 6px }
}

@variant small-tiles {
  .builder { gap: 0.55rem }
  .speller { gap: 0.3rem }
  .tile { width: 3rem; height: 2.7rem }
  .filled { font-size: 1.4rem }
  .beneath .tile { height: 2rem; font-size: 1.25rem }
}

@variant narrow {
  .advice { font-size: 0.9rem }
}

/* On a short phone, the advice is beside the draft, and the three rows of keys share the height
   that --other-rows leaves. That's 16rem for the rest of the panel, 12rem for the town (the
   min-height of .outdoors in app.css), and 1rem to spare. */
@variant short-phone {
  .builder { --other-rows: 29rem; gap: 0.35rem }
  .speller { grid-template-columns: auto 1fr; gap: 0.3rem 0.6rem }
  .tiles { grid-template-columns: auto; gap: 0.2rem }
  .caption { display: none }
  .tile { width: clamp(2.25rem, (min(100vw, var(--panel-width)) - 13.5rem) / 4, 3rem) }
  .draft .tile { height: 2.5rem }
  .beneath .tile { height: 1.6rem }
  .advice { font-size: 0.8rem; line-height: 1.15 }
  .keys { grid-column: 1 / -1 }
  .keys button { height: clamp(1.5rem, (100dvh - var(--other-rows)) / 3, 2.5rem) }
  .actions button { min-height: 2.25rem }
  .lights { min-height: 1.5rem }
}

/* With the town beside the keys, the other rows are just the panel's 16rem, and 1.25rem to spare. */
@variant sideways-phone {
  .builder { --other-rows: 17.25rem }
}

/* A high-contrast theme replaces our colors and drops shadows, so there these differ in shape. */
@media (forced-colors: active) {
  .keys button { border: 2px solid ButtonText }
  .keys .lit { forced-color-adjust: none; border-color: Highlight; background: Highlight; box-shadow: none; color: HighlightText }
  .keys [aria-disabled="true"] { border: none; color: GrayText; opacity: 1 }
  .blank.next { border: 3px solid Highlight }
  .tiles:focus-visible .next { outline: 2px solid; outline-offset: 1px }
}
