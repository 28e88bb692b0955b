header { display: flex; align-items: center; justify-content: space-between; }
h2 { margin: 0; font: 1.5rem var(--font-heading); }
h3 { margin: 1.4rem 0 0.6rem; color: #f6ecc9; font: italic 1.15rem var(--font-heading); }
ul { display: grid; gap: 0.7rem; margin: 0; padding: 0; }
li { display: flex; gap: 0.7rem; align-items: center; }
li div { flex: 1; }
p { margin: 0; color: var(--muted-foreground); }
.done { color: #ffe9a8; }
