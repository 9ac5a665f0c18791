.notebook {
  display: flex;
  flex-direction: column;
  overflow: hidden;
  border-radius: 0.75rem;
  background: rgb(12 20 28 / 0.5);
  color: #dbe4ec;
  font-size: 0.875rem;
  --bottle-height: 1.15rem;
}

header, li {
  display: grid;
  grid-template-columns: 2.75rem 1fr auto;
  align-items: center;
  margin: 0;
  padding: 0.25rem 0.85rem;
}

header { padding-top: 0.55rem; color: #a3b3c2; font-size: 0.7rem; letter-spacing: 0.08em; text-transform: uppercase; }

/* A reversed column stays scrolled to its end, where the latest stop is. */
.pages {
  display: flex;
  flex: 1;
  flex-direction: column-reverse;
  min-height: 0;
  overflow-y: auto;
  scrollbar-color: #566a7d transparent;
}

ol { margin: 0 0 auto; padding: 0; list-style: none; }
li { border-top: 1px solid rgb(255 255 255 / 0.07); }
li.clash { background: rgb(181 57 42 / 0.45); }

/* Opening a dialog restyles the page behind it, which would take most of a second with 10,000 lines. */
li:nth-child(n + 1000) { content-visibility: auto; contain-intrinsic-block-size: auto 1.5rem; }

.stop { color: #a3b3c2; font-variant-numeric: tabular-nums; }
.entry { display: flex; flex-wrap: wrap; gap: 0 0.75rem; }
.how { min-width: 3rem; }
.deed { display: inline-flex; align-items: center; gap: 0.3rem; }
.found { color: #ffd873; font-weight: 600; }
.place { font: italic 600 1rem var(--font-heading); }

@media (max-width: 50rem) {
  .notebook { height: 14rem; }
}
