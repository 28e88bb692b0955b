.ripple { fill: none; opacity: 0; pointer-events: none; animation: spread 1.5s ease-out; }
/* A press on a male goes through to the pad or the stone that he's on. */
.singer { pointer-events: none; }
.hopping { transition: translate var(--beat) linear; }
.hopping .body { animation: hop var(--beat) ease-out infinite alternate; }
.name { fill: #f4f1dfdd; font-size: 13px; text-anchor: middle; paint-order: stroke; stroke: #08141ccc; stroke-width: 3; }
.snore { fill: #dfe8ff; font: italic 16px var(--font-heading); }

@keyframes spread {
  from { transform: scale(0.15); opacity: 0.85; }
}

@keyframes hop {
  to { transform: translateY(-12px); }
}
