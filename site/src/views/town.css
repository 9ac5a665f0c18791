.town {
  position: relative;
  grid-area: 1 / 2 / 3;
  overflow: hidden;
  border-radius: 1rem;
  background: radial-gradient(circle at 100% 0, #f3e3a2, #b7d18a 45%, #9cc286);
}

svg { position: absolute; inset: 0; width: 100%; height: 100%; }
button { position: absolute; right: 0.75rem; bottom: 0.75rem; background: var(--paper); }
text { text-anchor: middle; dominant-baseline: central; }

.sidewalk { fill: none; stroke: #efe6cd; stroke-width: 31; stroke-linejoin: round; }
.asphalt { fill: none; stroke: #66717c; stroke-width: 21; stroke-linejoin: round; }
.street-name { fill: #fff; font: 600 10.5px var(--font-sans); letter-spacing: 0.04em; }
.signpost rect { fill: var(--paper); stroke: var(--ink); stroke-width: 2; }
.signpost text { fill: var(--ink); font: italic 600 19px var(--font-heading); }

.shade-0 { --roof: #cf6a4c; --leaves: #5c9457; }
.shade-1 { --roof: #e0a059; --leaves: #477f52; }
.shade-2 { --roof: #7f93ab; --leaves: #7aa550; }
.shade-3 { --roof: #b4584f; --leaves: #d7a3b0; }

.clouds { display: none; }

@media (prefers-reduced-motion: no-preference) {
  .clouds {
    position: absolute;
    inset: 0;
    display: block;
    pointer-events: none;
    animation: thin 1.8s ease-in both;
  }

  .clouds > div {
    position: absolute;
    inset: 5%;
    background: radial-gradient(closest-side, #e9eef2 35%, transparent);
    animation: roll-off 3.2s ease-in both;
  }
}

@keyframes thin {
  from { background-color: var(--mist); }
}

@keyframes roll-off {
  from { translate: calc(var(--x) * 28%) calc(var(--y) * 28%); }
  to { translate: calc(var(--x) * 105%) calc(var(--y) * 105%); opacity: 0; }
}

@media (max-width: 50rem) {
  .town { order: -1; aspect-ratio: 1.05; }
}
