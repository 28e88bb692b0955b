@import "stet/look";

@palette { color: #e9c55f; gray: cool }

/* Each file of views has its own style sheet beside it. This one has what they share. */
:root {
  --font-heading: "Iowan Old Style", "Palatino Linotype", Palatino, Georgia, "Liberation Serif", serif;
  --font-size: 14px;
  --panel: #12212a;
  --clash: #ff6b7a;

  /* This is `beat_ms` in rules/voice.stet. Whatever moves glides for a beat to its next place. */
  --beat: 160ms;
}

html, body { background: #09131a; }

/* A press goes through this to whatever is under it. */
.scenery-only { pointer-events: none; }

/* An animal's name on the pond. */
.name { fill: #f4f1dfe6; font-size: 13px; text-anchor: middle; paint-order: stroke; stroke: #08141caa; stroke-width: 3; stroke-linejoin: round; }
.name.selected { fill: #ffe9a8; font-size: 16px; font-weight: bold; }

/* The chart under the pond. */
.strip { margin: 0; padding: 0.5rem 0.8rem; border-radius: 14px; background: var(--panel); }
.strip figcaption { display: flex; justify-content: space-between; gap: 1rem; margin: 0 0 0.2rem; color: #c5d2d8; font-size: 0.85rem; }
.strip figcaption > :last-child { flex: none; }
.strip > svg { display: block; width: 100%; }
.strip text { fill: #9fb2bb; font-size: 13px; }

.box { padding: 0.8rem 1rem; border-radius: 14px; background: var(--panel); }
.box p { margin: 0; line-height: 1.4; }
.box b { color: #ffe9a8; }
.verdict { color: #ffe9a8; font: italic 1.25rem var(--font-heading); }
.hearts { color: #ff8fb1; }

/* The tables of animals are dense, so that they fit beside the pond. */
.roster, .females { margin: 0; --row-background: var(--panel); border: 0; border-radius: 14px; background: var(--panel); padding: 0.2rem 0.5rem; }
:is(.roster, .females) :is(td, th) { height: auto; padding: 0.17rem 0.35rem; border-color: #ffffff0d; background: none; }
:is(.roster, .females) tr:has([aria-pressed="true"]) { background: #ffe9a81a; }

/* The columns stay put as the females change their minds. */
.females table { table-layout: fixed; }
.females th:first-child { width: 27%; }
.females th:nth-child(2) { width: 15%; }
.females :is(td, th) { white-space: normal; }

/* The pond shrinks on a phone, so its words have to start out larger. */
@media (max-width: 36rem), (max-width: 56rem) and (orientation: landscape) {
  .name, .name.selected { font-size: 21px; }
}

@media (prefers-reduced-motion: reduce) {
  /* A throat still swells, since that's what shows whose call it is. */
  svg :not(.throat), .firefly { animation: none !important; }
}
