.top-gold { --foil: var(--gold); --emblem: #3d2c00; }
.top-blue { --foil: var(--blue); --emblem: #fff; }
.glass { fill: #fffef9; stroke: #33424f; stroke-width: 1.5; }
.foil { fill: var(--foil); stroke: #33424f; stroke-width: 1.2; }
.emblem { fill: var(--emblem); }
.bottle-icon { flex: none; width: auto; height: var(--bottle-height, 1.5em); }

.tires { stroke: #161d24; stroke-width: 5; stroke-linecap: round; }
.body { fill: #fffaf0; stroke: #27333e; stroke-width: 1.5; }
.windshield { fill: #4a6b83; }
.cab { fill: var(--red); }
.crate { fill: #b98d5c; stroke: #7d5a34; stroke-width: 1.5; }

.shadow { fill: rgb(10 25 30 / 0.22); }
.porch { fill: var(--porch, #eadfc8); }
.roof { fill: var(--roof, #8d6a6a); }
.slope { fill: rgb(0 0 0 / 0.24); }
.hip { fill: rgb(0 0 0 / 0.11); }
.chimney { fill: #d8c7b4; stroke: #4d3f3c; stroke-width: 2; }
.leaves { fill: var(--leaves, #2f5550); }
.crown { fill: rgb(255 255 255 / 0.1); }
