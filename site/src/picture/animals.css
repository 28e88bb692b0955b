.frog { --back: hsl(var(--skin) 52% 54%); --limb: hsl(var(--skin) 48% 41%); }
.frog.resting { --back: hsl(var(--skin) 24% 46%); --limb: hsl(var(--skin) 22% 36%); }
.shadow { fill: #0004; }
.skin { fill: var(--back); }
.belly { fill: hsl(var(--skin) 48% 80%); }
.blaze { fill: #f2703f; }
.iris { fill: #ffe59a; }
.pupil { fill: #14201a; }
.line { fill: none; stroke: #14201acc; stroke-width: 1.3; stroke-linecap: round; }
.hind ellipse { fill: var(--limb); }
.hind path, .arm { fill: none; stroke: var(--limb); stroke-width: 3; stroke-linecap: round; stroke-linejoin: round; }

.trunk { transition: transform 0.5s cubic-bezier(0.3, 1.8, 0.6, 1); }
.puffed .trunk { transform: scale(1.42, 1.2); }
.resting .trunk { transform: scale(1.05, 0.8); }

.throat {
  fill: #fff3c4;
  stroke: #fff3c455;
  stroke-width: 5;
  transform: scale(0);
  transform-origin: 0 -16px;
  animation: swell ease-out;
}
.puffed .throat { fill: #ffc08a; }

.female { --back: #eaa672; --limb: #c47f52; transition: rotate 0.5s; }
.wash { fill: #ffffff10; stroke: #fff2; }
.leg, .freckles { fill: none; stroke: var(--limb); stroke-width: 4.5; stroke-linecap: round; stroke-linejoin: round; }
.kicking .leg { animation: kick 0.45s ease-in-out infinite alternate; }

.tadpole { --back: hsl(var(--skin) 45% var(--light)); transition: rotate 0.3s; }
.tail { fill: var(--back); opacity: 0.75; animation: wag 0.26s ease-in-out infinite alternate; }
.buds { fill: none; stroke: var(--back); stroke-width: 2.2; stroke-linecap: round; stroke-linejoin: round; }

@keyframes wag {
  from { transform: rotate(-15deg); }
  to { transform: rotate(15deg); }
}

@keyframes kick {
  to { transform: scale(1.35, 0.5); }
}

@keyframes swell {
  25% { transform: scale(1.05); }
  70% { transform: scale(1.2); }
}
