.controls { display: grid; gap: 0.6rem; }
header { display: flex; align-items: baseline; justify-content: space-between; gap: 0.5rem; }
h2 { margin: 0; font: 1.35rem var(--font-heading); }
.detail { color: #c5d2d8; font-variant-numeric: tabular-nums; }
progress { width: 100%; height: 4px; }
.buttons { display: grid; grid-template-columns: 3fr 2fr; gap: 0.5rem; }

/* This holds the longest advice, so that the table below doesn't jump about. */
.advice { min-height: 6lh; display: grid; gap: 0.4rem; align-content: start; }
