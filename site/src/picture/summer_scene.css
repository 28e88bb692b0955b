.feeder { fill: transparent; cursor: cell; }
.scenery-only { pointer-events: none; }
.zone { fill: #fffc; font: italic 20px var(--font-heading); letter-spacing: 1px; text-anchor: middle; }
.zone:first-of-type { fill: #2c4a35; }
.smell { fill: #ffe9a814; stroke: #ffe9a888; stroke-dasharray: 4 6; animation: waft 0.5s ease-out; }
.crumb { fill: #ffc94d; stroke: #8a5a14; }
.hunger { fill: #ffb02e; stroke: #fff; stroke-width: 1.5; }
.reach { fill: transparent; }
.reach.followed { stroke: #fff9; stroke-width: 1.5; }
.gliding { transition: translate var(--beat) linear; }
.lost { opacity: 0.35; }
.froglet { cursor: pointer; }

@keyframes waft {
  from { transform: scale(0.1); }
}
