p { margin: 0; color: #5b646d; font-size: 0.875rem; line-height: 1.6; }
b { margin-inline-end: 0.2rem; padding: 0.15rem 0.55rem; border-radius: 1rem; background: #ffe9b0; color: var(--ink); white-space: nowrap; }
