.mind { display: grid; gap: 0.25rem; }
ol { margin: 0; padding: 0; }

li {
  display: grid;
  grid-template-columns: 5.5rem 2.5rem 1fr;
  gap: 0.8rem;
  margin: 0;
  line-height: 1.4;
  background: linear-gradient(to right, #ff8fb1 var(--share), #ffffff1f 0) bottom / 100% 2px no-repeat;
}

.share { text-align: end; font-variant-numeric: tabular-nums; }
.clashing { color: var(--clash); }
