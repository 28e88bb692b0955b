.strip { container-type: inline-size; }
.key { fill: hsl(var(--hue) 60% 60% / 0.18); }
.key.wanted { stroke: #ff8fb1; stroke-width: 1.5; }
.key + text { fill: hsl(var(--hue) 85% 78%); font-size: min(13px, 3.4cqi); text-anchor: middle; }
.bead { fill: var(--panel); stroke: hsl(var(--hue) 85% 68%); stroke-width: 2; transition: translate 0.5s; }
.bead.grown { fill: hsl(var(--hue) 85% 68%); stroke: var(--panel); }
.bead.selected { stroke: white; stroke-width: 3; }

/* There's a column for each key. A name covers a few, and drops to a lower row if they're taken. */
ul { --span: 4; display: grid; grid-template-columns: repeat(18, minmax(0, 1fr)); grid-auto-flow: dense; margin: 0.15rem 0 0; padding: 0; }
.wish { grid-column: var(--key) / span var(--span); display: flex; margin: 0; color: #ff8fb1; font-size: 13px; font-weight: 600; line-height: 1.25; white-space: nowrap; }
.wish.leftward { grid-column: span var(--span) / calc(var(--key) + 1); direction: rtl; }
.wish.unmatched { color: #c5d2d8; font-weight: 400; }
.pointer { flex: none; width: 1em; margin-inline: calc(100cqi / 36 - 0.5em) 0.2em; text-align: center; }

@container (min-width: 30rem) { ul { --span: 3; } }
@container (min-width: 48rem) { ul { --span: 2; } }

.remarks { display: flex; flex-wrap: wrap; justify-content: space-between; column-gap: 1rem; }
p { margin: 0.2rem 0 0; color: #c5d2d8; font-size: 0.85rem; }
.late { display: flex; flex-wrap: wrap; gap: 0 0.6rem; }
.stray.selected { color: white; font-weight: 600; }

.stray::before {
  content: "";
  display: inline-block;
  width: 14px;
  height: 14px;
  margin-inline-end: 0.25rem;
  border: 2px dotted;
  border-radius: 50%;
  vertical-align: -2px;
}
