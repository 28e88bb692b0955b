/* The pond is as wide as it can be while it and the strip below it still fit the window's height. */
main {
  display: grid;
  grid-template-columns: minmax(0, max(36rem, (100dvh - 14rem) * 1.6)) 22.5rem;
  gap: 0.6rem 1rem;
  justify-content: center;
  align-items: start;
  padding: 0.6rem 1rem;
  background: none;
}

header { grid-column: 1 / -1; display: flex; flex-wrap: wrap; align-items: center; gap: 0.25rem; }
h1 { margin: 0 auto 0 0; font-size: 1.6rem; font-style: italic; font-weight: 500; color: #f6ecc9; }
.scene, aside { display: grid; grid-template-columns: minmax(0, 1fr); gap: 0.6rem; }

@media (max-width: 56rem) {
  main { display: flex; flex-direction: column; align-items: stretch; padding: 0.5rem; }
  h1 { font-size: 1.35rem; }
  .scene { display: contents; }
}
