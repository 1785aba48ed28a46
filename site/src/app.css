.panel {
  display: flex;
  flex-direction: column;
  gap: 1.1rem;
  width: 26rem;
  padding: 1.5rem;
  border-radius: 20px;
  background: var(--paper);
  color: var(--ink);
}

h1 { font: italic 700 2rem/1.15 var(--font-heading) }
header p { margin-top: 0.4rem; color: var(--faint-ink) }
