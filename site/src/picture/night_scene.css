.ripple { fill: none; stroke: hsl(var(--hue) 90% 72%); opacity: 0; animation: spread 1.5s ease-out; }
.earshot { fill: hsl(var(--hue) 90% 72% / 0.11); stroke: hsl(var(--hue) 90% 72% / 0.45); }
.rivalry { stroke: var(--clash); stroke-width: 2; stroke-dasharray: 8 6; }
.wake { stroke: #ffd2b0aa; stroke-width: 3; stroke-dasharray: 0 10; stroke-linecap: round; }
.heart { fill: #ff8fb1; stroke: #fff; animation: spread 0.5s; }
.crown { fill: #ffd75e; stroke: #a87716; stroke-linejoin: round; }

.singer, .her-button { cursor: pointer; }
.her-button { fill: transparent; stroke-width: 2; outline: none; }
.her-button[aria-pressed="true"] { stroke: #ffe9a8; }
.her-button:focus-visible { stroke: white; stroke-width: 4; }
.visitor .name:not(.selected) { fill: #ffd2b0; font-style: italic; }
.hopping, .visitor, .her-button { transition: translate var(--beat) linear; }
.hopping .body { animation: hop var(--beat) ease-out infinite alternate; }
.snore { fill: #dfe8ff; font: italic 16px var(--font-heading); }

@keyframes spread {
  from { transform: scale(0.15); opacity: 0.85; }
}

@keyframes hop {
  to { transform: translateY(-12px); }
}
