.strip { container-type: inline-size; }
.key { fill: hsl(var(--hue) 60% 60% / 0.18); }
.key + text { fill: hsl(var(--hue) 85% 78%); font-size: min(13px, 3.4cqi); text-anchor: middle; }
.bead { fill: var(--panel); stroke: hsl(var(--hue) 85% 68%); stroke-width: 2; transition: translate 0.5s; }
.bead.grown { fill: hsl(var(--hue) 85% 68%); stroke: var(--panel); }
.bead.followed { stroke: white; stroke-width: 3; }

p { margin: 0.2rem 0 0; color: #c5d2d8; font-size: 0.85rem; }
.late { display: flex; flex-wrap: wrap; gap: 0 0.6rem; }
.stray.followed { color: white; font-weight: 600; }

.stray::before {
  content: "";
  display: inline-block;
  width: 14px;
  height: 14px;
  margin-inline-end: 0.25rem;
  border: 2px dotted;
  border-radius: 50%;
  vertical-align: -2px;
}
