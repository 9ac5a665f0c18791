svg { display: block; width: 100%; outline: none; user-select: none; }

.backdrop, .reach { fill: transparent; }
.mark { cursor: pointer; outline: none; -webkit-tap-highlight-color: transparent; }
.joining .loose-mark { --line: var(--red); }
.mark:focus-visible { --line: var(--blue); --fill: #d5e4fb; }
.mark[aria-pressed="true"], .mark.target { --line: var(--red); --fill: #f9c9a8; }

@media (hover: hover) {
  .mark:hover { --line: var(--red); }
}

.target { filter: drop-shadow(0 0 8px var(--red)); }
.stroke { fill: none; stroke: var(--red); stroke-width: 3; stroke-dasharray: 6 5; pointer-events: none; }
