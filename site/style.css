@import "stet/look";

@palette { color: #e9c55f; gray: cool }

/* Each file of views has its own style sheet beside it. This one has what they share. */
:root {
  --font-heading: "Iowan Old Style", "Palatino Linotype", Palatino, Georgia, "Liberation Serif", serif;
  --font-size: 14px;
  --panel: #12212a;
  --clash: #ff6b7a;

  /* This is `beat_ms` in rules/voice.stet. Whatever moves glides for a beat to its next place. */
  --beat: 160ms;
}

body { background: #09131a; }

/* An animal's name on the pond. */
.name { fill: #f4f1dfe6; font-size: 13px; text-anchor: middle; paint-order: stroke; stroke: #08141caa; stroke-width: 3; stroke-linejoin: round; }
.name.selected { fill: #ffe9a8; font-size: 16px; font-weight: bold; }

/* The chart under the pond. */
.strip { margin: 0; padding: 0.5rem 0.8rem; border-radius: 14px; background: var(--panel); }
.strip figcaption { display: flex; justify-content: space-between; gap: 1rem; margin: 0 0 0.2rem; color: #c5d2d8; font-size: 0.85rem; }
.strip figcaption > :last-child { flex: none; }
.strip > svg { display: block; width: 100%; }
.strip text { fill: #9fb2bb; font-size: 13px; }

@media (prefers-reduced-motion: reduce) {
  /* A throat still swells, since that's what shows whose call it is. */
  svg :not(.throat), .firefly { animation: none !important; }
}
