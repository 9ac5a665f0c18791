header { display: flex; flex-wrap: wrap; align-items: center; gap: 0.4rem; padding: 0.75rem 1.1rem 0.15rem; }
hgroup { flex: 1 1 15rem; }
h2 { font: 600 1.4rem var(--font-heading); }
p { margin: 0; color: #5b646d; font-size: 0.875rem; }
.briefing { color: var(--ink); font-weight: 600; }
.note { padding: 0.35rem 1.1rem 0; }

@container (max-width: 37rem) {
  header { gap: 0 0.25rem; padding: 0.5rem 0.6rem 0 0.8rem; }
  hgroup { display: contents; }
  h2 { flex: 1; font-size: 1.15rem; }
  p { order: 1; flex: 1 1 55%; margin-top: 0.2rem; font-size: 0.8rem; }
  .check { order: 2; margin-top: 0.3rem; }
  .note { padding-inline: 0.8rem; }
  .tally { display: block; }
  button { padding-inline: 0.6rem; }
}
