.pictures { display: flex; flex: 1; min-height: 0; }

.paper {
  position: relative;
  flex: 1;
  min-width: 0;
  container-type: size;
  background: radial-gradient(#d9d0b8 1px, transparent 1.4px) center / 22px 22px;
}

.rival { border-inline-start: 1px solid #e4dbc3; background-color: #e9eef2; --paper: #e9eef2; }
svg { display: block; width: 100%; }

/* The zoom buttons have a strip of their own along the sheet's shorter side, so they cover nothing. */
.paper :global(.zoomable) { display: flex; flex-direction: column; gap: 0.25rem; }
.paper :global(.zoomable-frame) { flex: 1; min-width: 0; min-height: 0; container-type: size; }
.paper :global(.zoomable-buttons) { position: static; align-self: end; margin: 0 0.25rem 0.25rem 0; }

@container (orientation: landscape) {
  .paper :global(.zoomable) { flex-direction: row; }
  .paper :global(.zoomable-buttons) { flex-direction: column; }
}

/* Where a sketch is drawn small, the cart and the bottles stand out past its frame, and need room. */
.paper :global(.zoomable-picture) { padding: var(--sheet-margin); --sheet-margin: 22px; }
.paper :global(#map), #rival { height: calc(100cqh - 2 * var(--sheet-margin)); overflow: visible; }

.caption { position: absolute; inset: 0.4rem 0.8rem auto; margin: 0; font-size: 0.875rem; pointer-events: none; }
.caption b { font: 600 1.05rem var(--font-heading); }
.caption strong { padding: 0.1rem 0.55rem; border-radius: 1rem; background: var(--red); color: #fff; white-space: nowrap; }

@media (max-width: 50rem) {
  .pictures { flex: none; flex-direction: column; }
  .paper { flex: none; height: max(17rem, 36dvh); }
  .rival { border-inline-start: 0; border-top: 1px solid #e4dbc3; }
}
