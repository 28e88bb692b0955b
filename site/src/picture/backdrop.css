.backdrop { position: absolute; inset: 0; will-change: transform; }
.bank { fill: var(--bank); }
.moss { fill: var(--moss); }
.mud, .stream-bed { fill: none; stroke: var(--mud); stroke-width: 16; }
.stream-bed { stroke-width: 72; }
.stream { fill: none; stroke: var(--shallows); }
.current { fill: none; stroke: #fff1; stroke-width: 26; }
.shallows { fill: var(--shallows); }
.shelf { fill: var(--shelf); }
.deep { fill: var(--deep); }
.deepest { fill: #0003; }
.contour { fill: none; stroke: var(--contour); stroke-width: 1.5; stroke-dasharray: 2 8; stroke-linecap: round; }
.moon { fill: var(--moon); opacity: 0.4; }
.moonlight { stroke: var(--moon); stroke-width: 4; stroke-linecap: round; }
.tuft { fill: none; stroke: var(--leaf); stroke-width: 1.5; stroke-linecap: round; opacity: 0.6; }
.fern { fill: var(--moss); stroke: var(--bank); stroke-width: 1.2; }
.fern.pale { fill: color-mix(in srgb, var(--leaf) 55%, var(--moss)); }
.flower { fill: var(--petal); }
.caption { fill: #fffa; font: italic 15px var(--font-heading); }
