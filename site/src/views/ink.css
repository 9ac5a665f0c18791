/* Whatever holds these marks can color them, with --line and --fill. */
path { fill: none; stroke-linejoin: round; }
text { text-anchor: middle; dominant-baseline: central; user-select: none; }

.gap { stroke: var(--paper); stroke-width: 17; }
.curb { stroke: var(--line, var(--ink)); stroke-width: 11; }
.road { stroke: var(--fill, #fffdf6); stroke-width: 7.5; }
.stub { stroke: var(--line, var(--pencil)); stroke-width: 2.5; stroke-dasharray: 4 3; }
.knob { fill: var(--fill, #fffdf6); stroke: var(--line, var(--pencil)); stroke-width: 2; }
.ring { fill: var(--fill, #fffdf6); stroke: var(--line, var(--ink)); stroke-width: 2.2; }
.ring.start { stroke-width: 4; }
.letter { fill: var(--ink); font: italic 600 21px var(--font-heading); }

.trail { pointer-events: none; }
.exit-number circle { fill: var(--red); stroke: #fff; stroke-width: 1.5; }
.exit-number text { fill: #fff; font: 700 10.5px var(--font-sans); }

.thumbnail { display: block; width: 100%; height: 100%; }
.stressed { --line: var(--red); --fill: #f9b98f; }
