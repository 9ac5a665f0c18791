.crate { display: grid; grid-template-columns: 1fr 1fr; gap: 0.6rem; --bottle-height: 2.4rem; }

button {
  display: flex;
  align-items: center;
  justify-content: start;
  gap: 0.65rem;
  min-height: 3.5rem;
  padding: 0.3rem 0.75rem;
  border: 1px solid transparent;
  border-radius: 0.75rem;
  background: var(--paper);
  color: var(--ink);
  font-size: 0.9rem;
  font-weight: 600;
  line-height: 1.2;
  text-align: start;
  white-space: normal;
}

button:hover { background: #fff; }
button.here { background: #ffe9b0; }
button.next { box-shadow: 0 0 0 4px var(--gold); }

button.away {
  border: 1px dashed #8fa2b4;
  background: none;
  color: var(--mist);
  font-weight: 400;
}

button.away:hover { background: rgb(255 255 255 / 0.14); }
button.away :global(svg) { opacity: 0.4; }

@media (max-width: 50rem) {
  .crate { grid-template: 1fr 1fr / 1fr; }
  button { flex-direction: column; justify-content: center; gap: 0.3rem; padding: 0.3rem; text-align: center; }
}
