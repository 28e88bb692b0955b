.handle { cursor: grab; }
.handle:hover, .held { filter: brightness(1.25); }
.handle:focus:not(:focus-visible) { outline: none; }
.held { cursor: grabbing; }
