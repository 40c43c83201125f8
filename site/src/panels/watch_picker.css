.stack { --gap: 0.6rem; }
.scenario { display: grid; grid-template-columns: 1fr auto; gap: 0.2rem; width: 100%; padding: 0.7rem 0.9rem; border: 1px solid var(--rule); border-radius: var(--radius); background: var(--raised); text-align: start; }
.scenario:hover { border-color: var(--primary); }
b { font: 1.2rem var(--font-chart); }
small, span { color: var(--faint); }
span { grid-column: 1 / -1; }
form { display: grid; gap: 0.5rem; padding: 0.7rem 0.9rem; border: 1px solid var(--rule); border-radius: var(--radius); }
form header { display: flex; justify-content: space-between; gap: 0.5rem; }
form .segmented { justify-self: start; }
input { flex: 1 1 4rem; width: 4rem; min-width: 0; }
#watch-refusal { margin: 0; color: var(--close); }
#watch-refusal:empty { position: absolute; }
