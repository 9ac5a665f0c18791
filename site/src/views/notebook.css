.notebook {
  display: flex;
  flex-direction: column;
  overflow: hidden;
  border-radius: 0.75rem;
  background: rgb(12 20 28 / 0.5);
  color: #dbe4ec;
  font-size: 0.875rem;
  --bottle-height: 1.15rem;
}

header, li {
  display: grid;
  grid-template-columns: 2.75rem 1fr auto;
  align-items: center;
  margin: 0;
  padding: 0.25rem 0.85rem;
}

header { padding-top: 0.55rem; color: #a3b3c2; font-size: 0.7rem; letter-spacing: 0.08em; text-transform: uppercase; }
ol { flex: 1; min-height: 0; margin: 0; padding: 0; overflow-y: auto; list-style: none; scrollbar-color: #566a7d transparent; }
li { border-top: 1px solid rgb(255 255 255 / 0.07); }
li.clash { background: rgb(181 57 42 / 0.45); }

.stop { color: #a3b3c2; font-variant-numeric: tabular-nums; }
.entry { display: flex; flex-wrap: wrap; gap: 0 0.75rem; }
.how { min-width: 3rem; }
.deed { display: inline-flex; align-items: center; gap: 0.3rem; }
.found { color: #ffd873; font-weight: 600; }
.place { font: italic 600 1rem var(--font-heading); }
