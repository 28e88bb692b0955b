.key { fill: hsl(var(--hue) 60% 60% / 0.18); }
.key + text { fill: hsl(var(--hue) 85% 78%); text-anchor: middle; }
.bead { fill: var(--panel); stroke: hsl(var(--hue) 85% 68%); stroke-width: 2; transition: translate 0.5s; }
.bead.grown { fill: hsl(var(--hue) 85% 68%); stroke: var(--panel); }
.bead.followed { stroke: white; stroke-width: 3; }
