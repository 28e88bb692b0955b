/* The frogs stay in sight while the panel is scrolled. */
.stage {
  position: sticky;
  top: 0;
  z-index: 5;
  width: min(100%, var(--pond-width));
  margin-inline: auto;
  overflow: hidden;
  border-radius: 14px;
  user-select: none;
}
.pond { position: relative; display: block; width: 100%; touch-action: none; }

@media (max-width: 56rem) {
  .stage { font-size: 0.8rem; }
}

.pad { cursor: pointer; outline: none; }
.halo { fill: transparent; stroke-width: 2; }
.pad:hover .halo { stroke: #ffe9a866; }
.pad[aria-pressed="true"] .halo { fill: #ffe9a81f; stroke: #ffe9a8; }
.pad:focus-visible .halo { stroke: white; stroke-width: 4; }
.ear circle { fill: #ffe9a8; }
.ear path { fill: none; stroke: #1d2430; stroke-width: 2; stroke-linejoin: round; }

.pouch {
  position: absolute;
  inset: auto auto 0.6rem 0.6rem;
  display: flex;
  align-items: center;
  gap: 0.35rem;
  padding: 0.25rem 0.7rem;
  border-radius: 1rem;
  background: #09131acc;
  pointer-events: none;
}
.pouch span { width: 0.75rem; height: 0.75rem; border-radius: 50%; background: #fff2; transition: background 0.3s; }
.pouch .full { background: #ffc94d; }

.firefly {
  position: absolute;
  width: 3px;
  height: 3px;
  border-radius: 50%;
  background: #f4ffb0;
  box-shadow: 0 0 8px 3px #d8ff6a88;
  opacity: 0;
  pointer-events: none;
  animation: drift 7s ease-in-out infinite alternate;
}

@keyframes drift {
  25%, 75% { opacity: 1; }
  50% { opacity: 0.1; transform: translate(30px, -26px); }
  to { transform: translate(70px, 6px); }
}

.sky-dusk {
  --bank: #1c2a2b; --moss: #2a4238; --mud: #3c3a3f; --leaf: #3a7556; --petal: #e8b9c9;
  --shallows: #56608a; --shelf: #384876; --deep: #232f5a; --contour: #fff2; --moon: #ffd9b055;
}

.sky-dark {
  --bank: #0c1a1c; --moss: #17302b; --mud: #1f2b2e; --leaf: #2a634b; --petal: #9db4d6;
  --shallows: #21495c; --shelf: #16354d; --deep: #0e223c; --contour: #fff1; --moon: #e6efff88;
}

.sky-dawn {
  --bank: #34483a; --moss: #486247; --mud: #6f5f55; --leaf: #4c8a5c; --petal: #ffe7d1;
  --shallows: #a596bd; --shelf: #7c82b3; --deep: #56669f; --contour: #fff2; --moon: #ffcf9e;
}

.sky-summer {
  --bank: #4f7d3c; --moss: #6a9a48; --mud: #b9a570; --leaf: #4f9d55; --petal: #fff8d6;
  --shallows: #93d2b6; --shelf: #58b3b4; --deep: #3486a6; --contour: #fff9; --moon: transparent;
}

.sky-autumn {
  --bank: #6e5a30; --moss: #9a7136; --mud: #8f7f62; --leaf: #b39a45; --petal: #f4f7ff;
  --shallows: #94b8bd; --shelf: #6c98aa; --deep: #4b7188; --contour: #fff5; --moon: transparent;
}
