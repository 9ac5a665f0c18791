header { display: flex; flex-wrap: wrap; align-items: center; gap: 0.4rem; padding: 0.75rem 1.1rem 0.15rem; }
hgroup { flex: 1 1 15rem; }
h2 { font: 600 1.4rem var(--font-heading); }
p { margin: 0; color: #5b646d; font-size: 0.875rem; }
.briefing { color: var(--ink); font-weight: 600; }
