/* Whatever holds these marks can color them, with --line and --fill. */
path { fill: none; stroke-linejoin: round; }
text { text-anchor: middle; dominant-baseline: central; user-select: none; }

.gap { stroke: var(--paper); stroke-width: 17; }
.curb { stroke: var(--line, var(--ink)); stroke-width: 11; }
.road { stroke: var(--fill, #fffdf6); stroke-width: 7.5; }
.stub { stroke: var(--line, var(--pencil)); stroke-width: 2.5; stroke-dasharray: 4 3; }
.knob { fill: var(--fill, #fffdf6); stroke: var(--line, var(--pencil)); stroke-width: 2; }
.ring { fill: var(--fill, #fffdf6); stroke: var(--line, var(--ink)); stroke-width: 2.2; }
.ring.start { stroke-width: 4; }
.letter { fill: var(--ink); font: italic 600 21px var(--font-heading); }

/* --pixel is how many of the sketch's units one pixel covers. tan(atan2(a, b)) divides two lengths. */
.legible {
  --sheet-width: calc(100cqw - 2 * var(--sheet-margin));
  --sheet-height: calc(100cqh - 2 * var(--sheet-margin));
  --pixel: max(tan(atan2(var(--across), var(--sheet-width))), tan(atan2(var(--down), var(--sheet-height))));
  --corner-scale: clamp(1, 0.6 * var(--pixel), 1.8);
}

.ring, .letter { scale: var(--corner-scale, 1); }

/* Stands --clear beyond a corner's rim, toward --angle. A unit of it takes at least --least pixels. */
.beside {
  --trail-scale: max(1, var(--least) * var(--pixel));
  --rim: calc(20px * var(--corner-scale));
  transform: rotate(var(--angle)) translateX(calc(var(--rim) + var(--clear) * var(--trail-scale)))
    rotate(var(--upright, calc(-1 * var(--angle)))) scale(calc(var(--size, 1) * var(--trail-scale)));
}

.token { --least: 0.95; --clear: 15px; --size: 0.5; --upright: -90deg; }
.marker { --least: 0.95; --clear: 15px; --size: 0.62; }
.exit-number { --least: 1.16; --clear: 8px; }

/* On a phone, a number is large enough to hide a loose end, so it goes beyond that. */
@media (max-width: 50rem) {
  .exit-number.loose { --rim: 65px; }
}

.trail { pointer-events: none; }
.exit-number circle { fill: var(--red); stroke: #fff; stroke-width: 1.5; }
.exit-number text { fill: #fff; font: 700 10.5px var(--font-sans); }

.thumbnail { display: block; width: 100%; height: 100%; }
.stressed { --line: var(--red); --fill: #f9b98f; }
