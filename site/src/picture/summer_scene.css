.feeder { fill: transparent; cursor: cell; }
.zone { fill: #fffc; font: italic 20px var(--font-heading); letter-spacing: 1px; text-anchor: middle; }
.zone.on-pale { fill: #2c4a35; }
.smell { fill: #ffe9a814; stroke: #ffe9a888; stroke-dasharray: 4 6; animation: waft 0.5s ease-out; }
.crumb, .hunger circle { fill: #ffc94d; stroke: #8a5a14; }
.hunger { fill: #fffe; }
.reach { fill: transparent; }
.reach.selected { stroke: #fff9; stroke-width: 1.5; }
.gliding { transition: translate var(--beat) linear; }
.lost { opacity: 0.35; }
.froglet { cursor: pointer; }

@keyframes waft {
  from { transform: scale(0.1); }
}
