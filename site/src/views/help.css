.help { width: min(40rem, 100vw - 1.5rem); max-width: none; }
h2 { outline: none; }
ol { display: grid; gap: 0.6rem; padding-inline-start: 1.5rem; line-height: 1.45; }
li::marker { color: var(--red); font: italic 600 1.1rem var(--font-heading); }
