.districts { width: min(36rem, 100vw - 1.5rem); max-width: none; }
ul { display: grid; gap: 0.4rem; margin: 1rem 0 0; padding: 0; list-style: none; }
li { margin: 0; }

li button {
  display: flex;
  align-items: center;
  gap: 0.85rem;
  width: 100%;
  padding: 0.55rem 0.8rem;
  border-radius: 0.6rem;
  background: #f2ead4;
  text-align: start;
  white-space: normal;
}

li button:hover { background: #ffe9b0; }
b { display: block; font: 600 1.15rem var(--font-heading); }
span { flex: 1; }
.best { flex: 0 1 auto; max-width: 35%; color: #2f6b3e; font-size: 0.85rem; font-weight: 600; text-align: end; }

svg { flex: none; width: 2.6rem; border-radius: 50%; background: var(--mist); fill: var(--paper); stroke: #66717c; stroke-width: 4; }
svg path { stroke-width: 7; }
svg.sunlit { background: #b7d18a; fill: var(--gold); }
