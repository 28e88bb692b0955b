/* The labels hang in the padding. */
.score { padding-right: 1.7rem; overflow: visible; }
.staff { stroke: #ffffff14; }
.present { stroke: #ffe9a899; }
.roll { transition: translate var(--beat) linear; }
.mark { fill: hsl(var(--hue) 85% 68%); }
.mark.clashing { fill: var(--clash); }
.mark.selected { stroke: white; stroke-width: 2; vector-effect: non-scaling-stroke; }

.legend::before {
  content: "";
  display: inline-block;
  width: 1.3rem;
  height: 0.4rem;
  margin: 0 0.4rem 0.1rem 0;
  border-radius: 1rem;
  background: var(--clash);
}
