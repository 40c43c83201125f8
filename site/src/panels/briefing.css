h3 { margin: 0; font: 1.35rem/1.2 var(--font-chart); }
ol { display: grid; gap: 0.4rem; margin: 0; padding-left: 1.2rem; color: var(--faint); }
b { color: var(--ink); }
.keys { color: var(--faint); font-size: 0.78rem; }
