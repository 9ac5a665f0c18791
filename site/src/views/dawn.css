.verdict {
  display: flex;
  flex-direction: column;
  grid-row: 1 / 3;
  gap: 0.75rem;
  overflow-y: auto;
  padding: 1.4rem;
  border-radius: 1rem;
  background: var(--paper);
  color: var(--ink);
}

h2 { margin: 0; outline: none; font: italic 600 2rem/1.1 var(--font-heading); }
p, dl, dd, figure { margin: 0; }
dl { display: grid; grid-auto-columns: 1fr; grid-auto-flow: column; gap: 0.5rem; }
dl > div { padding: 0.5rem 0.7rem; border-radius: 0.6rem; background: #f2ead4; }
dt, figcaption { color: #5b646d; font-size: 0.8rem; }
dd { font: 600 1.7rem var(--font-heading); }
figure { display: grid; flex: 1 1 14rem; grid-template: minmax(0, 1fr) auto / 100%; min-height: 8rem; text-align: center; }
.standing { padding: 0.5rem 0.7rem; border-radius: 0.6rem; background: #f2ead4; font-size: 0.875rem; }
.standing b { display: block; font: 600 1.25rem var(--font-heading); }
.standing.proved { background: #dcebcf; color: #1f4d2b; }
.best { color: #2f6b3e; font-size: 0.875rem; font-weight: 600; }
footer { display: flex; flex-wrap: wrap; gap: 0.5rem; }
footer button { flex: 1 1 auto; }
footer .primary { flex-basis: 100%; min-height: 2.75rem; }

@media (max-width: 50rem) {
  figure { order: 1; flex: none; height: 20rem; }
}
