.help { display: grid; gap: 1rem }
h2 { outline: none; font: 700 1.5rem/1.2 var(--font-heading) }
ul { display: grid; gap: 0.35rem; margin: 0; padding-left: 1.1rem }
li { margin: 0 }

.examples { display: grid; grid-template-columns: repeat(3, 1fr); gap: 0.9rem }
figure { margin: 0 }
figure div { display: grid; grid-template-columns: repeat(4, 1fr); gap: 2px }
figure span { display: grid; place-items: center; aspect-ratio: 1; border-radius: 5px; font: 700 1rem/1 var(--font-letters) }
figcaption { margin-top: 0.3rem; color: var(--faint-ink); font-size: 0.85rem; line-height: 1.25; text-align: center }
.upper { background: #ffe9ae; color: #33263a }
.lower { background: #c8432f; color: #fff6e3 }
.dips { background: #ffdcdc; box-shadow: inset 0 0 0 2px #b3202f; color: #b3202f }
