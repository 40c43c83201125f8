.ship-card { outline: none; }
h3 { margin: 0; font: 1.35rem/1.2 var(--font-chart); }
hgroup { display: grid; gap: 0.1rem; }
p { font-size: 0.82rem; }
.facts { display: flex; flex-wrap: wrap; justify-content: space-between; gap: 0.5rem; margin: 0; }
.facts dt { color: var(--faint); font-size: 0.75rem; }
.facts dd { margin: 0; font-size: 1rem; font-weight: 600; }
