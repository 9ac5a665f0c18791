@import "stet/look";

@palette { color: #b5392a; gray: warm }

/* These are declared so that the browser works them out in pixels before views/ink.css divides by them. */
@property --sheet-width { syntax: "<length>"; inherits: true; initial-value: 1000px; }
@property --sheet-height { syntax: "<length>"; inherits: true; initial-value: 1000px; }

:root {
  --night: #1f2c39;
  --mist: #c9d3dc;
  --paper: #faf5e8;
  --ink: #2b3642;
  --pencil: #66707a;
  --red: #b5392a;
  --gold: #f0b92e;
  --blue: #2f6fd0;
  --font-heading: "Iowan Old Style", "Palatino Linotype", Palatino, Georgia, serif;
}

body { background: var(--night); }

.page {
  display: grid;
  grid-template-rows: auto minmax(0, 1fr);
  gap: 0.75rem;
  height: 100dvh;
  min-height: 36rem;
  padding: 0.75rem 1.25rem 1.25rem;
  background: linear-gradient(#1b2733, #2c3e50 75%, #4a4a5c);
}

.page.sunny { background: linear-gradient(#3f6c99, #8fa9c4 45%, #f6cf9f); }

.top { display: flex; flex-wrap: wrap; align-items: center; gap: 0.25rem 1rem; color: var(--paper); }
.top h1 { margin: 0 auto 0 0; font-size: 1.7rem; font-style: italic; font-weight: 500; }
.top button { color: inherit; }
.top button:hover { background: rgb(255 255 255 / 0.14); }

.page > main {
  display: grid;
  grid-template-columns: clamp(19rem, min(32vw, 52dvh), 32rem) minmax(0, 1fr);
  grid-template-rows: auto minmax(0, 1fr);
  gap: 0.75rem 1.25rem;
}

.street { display: grid; gap: 0.6rem; }

.sheet {
  display: flex;
  flex-direction: column;
  grid-area: 1 / 2 / 3;
  container-type: inline-size;
  overflow: clip;
  border-radius: 1rem;
  background: var(--paper);
  color: var(--ink);
}

dialog { background: var(--paper); color: var(--ink); }
dialog h2 { font: 600 1.6rem var(--font-heading); }

/* On a narrow screen the parts are stacked, with the street kept small so that the map shows too. */
@media (max-width: 50rem) {
  .page { gap: 0.4rem; height: auto; min-height: 100dvh; padding: 0.3rem 0.6rem 0.75rem; }
  .page > main { display: flex; flex-direction: column; gap: 0.6rem; min-width: 0; }
  .top { gap: 0; }
  .top h1 { font-size: 1.35rem; }
  .top span { display: none; }
  .street { grid-template-columns: minmax(0, min(64%, 22rem)) minmax(0, 1fr); }
}
