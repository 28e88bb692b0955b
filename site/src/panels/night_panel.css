/* This holds a male's button and his portrait, so that the tables below don't jump about. */
.remarks { min-height: 8lh; display: grid; gap: 0.4rem; align-content: start; }
