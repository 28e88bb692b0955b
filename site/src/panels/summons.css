.summons { display: grid; grid-template-columns: auto 1fr; gap: 0.6rem; align-items: center; min-height: 2lh; }
