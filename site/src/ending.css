.ending { display: grid; gap: 0.8rem }
h2 { outline: none; font: 700 1.45rem/1.2 var(--font-heading) }
small { color: var(--faint-ink) }
.story { display: grid; gap: 0.4rem }
ol { display: flex; flex-wrap: wrap; gap: 0.25rem; margin: 0; padding: 0; list-style: none }

li {
  margin: 0;
  padding: 0.2rem 0.35rem;
  border: 1px dashed light-dark(#5c9db0, #7fc5d8);
  border-radius: 5px;
  background: light-dark(#e6f6fa, #24394a);
  font: 600 0.75rem/1 var(--font-letters);
}

.offer { display: grid; grid-template-columns: auto 1fr; align-items: center; gap: 0.6rem }
.again { display: grid; grid-template-columns: 1fr 1fr; gap: 0.6rem; margin-top: 0.3rem }
button { min-height: 2.75rem; font-size: 1rem; scroll-margin: 0.5rem }
.waiting { display: grid; place-items: center; min-height: 12rem; color: var(--faint-ink); font-size: 1.1rem; text-align: center }
