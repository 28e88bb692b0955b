/* The pond is as wide as it can be while it and the strip below it still fit the window's height.
   In a short window, only the pond has to. */
main {
  --pond-width: max(min(36rem, (100dvh - 4rem) * 1.6), (100dvh - 17rem) * 1.6);

  display: grid;
  grid-template-columns: minmax(0, var(--pond-width)) 22.5rem;
  gap: 0.6rem 1rem;
  justify-content: center;
  align-items: start;
  padding: 0.6rem 1rem;
  background: none;
}

header { grid-column: 1 / -1; display: flex; flex-wrap: wrap; align-items: center; gap: 0.25rem; }
h1 { margin: 0 auto 0 0; font-size: 1.6rem; font-style: italic; font-weight: 500; color: #f6ecc9; }
aside { display: grid; grid-template-columns: minmax(0, 1fr); gap: 0.6rem; }

/* This is as tall as the panel, so that the pond has room to follow the scrolling. */
.scene { display: flex; flex-direction: column; align-self: stretch; gap: 0.6rem; }

/* The panel goes below the pond, which leaves it at least half of the window. */
@media (max-width: 56rem) and (orientation: portrait), (max-width: 34rem) {
  main { --pond-width: calc(50dvh * 1.6); display: flex; flex-direction: column; align-items: stretch; padding: 0.5rem; }
  h1 { font-size: 1.35rem; }
  .scene { display: contents; }
}
