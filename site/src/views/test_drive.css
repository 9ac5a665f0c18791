p { flex: 1 1 16rem; margin: 0; line-height: 1.4; }
.offer { display: grid; flex: 1 1 16rem; gap: 0.35rem; }

ol { display: flex; flex-wrap: wrap; gap: 0.3rem; margin: 0; padding: 0; list-style: none; }
li { margin: 0; padding: 0.1rem 0.6rem; border: 1px solid #c9bd9c; border-radius: 1rem; background: var(--paper); white-space: nowrap; }
li[aria-current="step"] { border-color: var(--ink); background: var(--gold); font-weight: 700; }
li.done { background: none; color: var(--pencil); text-decoration: line-through; }

@media (max-width: 50rem) {
  p, .offer { flex-basis: 9rem; }
}
