.picker { display: grid; gap: 0.7rem }
h2 { font: 700 1.5rem/1.2 var(--font-heading) }

.choice {
  display: grid;
  grid-template-columns: 4.75rem 1fr;
  gap: 1rem;
  align-items: center;
  padding: 0.7rem 1rem;
  border: 2px solid transparent;
  border-radius: 14px;
  background: var(--paper-shade);
  text-align: start;
  white-space: normal;
}

.choice:hover { border-color: var(--rival-ink) }
.choice svg { width: 100%; height: auto }
.choice > span { display: grid; gap: 0.15rem }
b { color: var(--rival-ink); font: 700 1.15rem/1.2 var(--font-heading) }
small { color: var(--faint-ink) }
