.pictures { display: flex; flex: 1; min-height: 0; }

.paper {
  position: relative;
  flex: 1;
  min-width: 0;
  container-type: size;
  background: radial-gradient(#d9d0b8 1px, transparent 1.4px) center / 22px 22px;
}

.rival { border-inline-start: 1px solid #e4dbc3; background-color: #e9eef2; --paper: #e9eef2; }
svg { display: block; width: 100%; height: 100%; }

/* Where a sketch is drawn small, the cart and the bottles stand out past its frame, and need room. */
.large { --fill-part: 0.9; }
.paper :global(#map), #rival { overflow: visible; scale: var(--fill-part, 1); }

.caption { position: absolute; inset: 0.4rem 0.8rem auto; margin: 0; font-size: 0.875rem; pointer-events: none; }
.caption b { font: 600 1.05rem var(--font-heading); }
.caption strong { padding: 0.1rem 0.55rem; border-radius: 1rem; background: var(--red); color: #fff; white-space: nowrap; }

@media (max-width: 50rem) {
  .pictures { flex: none; flex-direction: column; --fill-part: 0.9; }
  .paper { flex: none; height: max(17rem, 36dvh); }
  .rival { border-inline-start: 0; border-top: 1px solid #e4dbc3; }
}
