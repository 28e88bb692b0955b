button { width: 100%; font-weight: 600; }
button[aria-pressed="true"] { color: #ffe9a8; background: none; }
.note { color: hsl(var(--hue) 85% 74%); font-weight: 600; }

.gauge {
  display: inline-block;
  width: 3.2rem;
  background: linear-gradient(to right, #8fd18a var(--filled), #ffffff1f 0) bottom / 100% 3px no-repeat;
}
