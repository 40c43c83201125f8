header {
  grid-area: bar;
  anchor-name: --bar;
  display: flex;
  flex-wrap: wrap;
  align-items: center;
  gap: 0.5rem 0.75rem;
  padding: 0.55rem 1rem;
  background: var(--panel);
  border-bottom: 1px solid var(--rule);
}

hgroup { display: flex; align-items: center; gap: 0.6rem; margin: 0 0.75rem 0 0; white-space: nowrap; }
h1 { display: flex; align-items: center; gap: 0.5rem; margin: 0; font: 1.2rem var(--font-chart); }
.watch-title { margin: 0; color: var(--faint); font-size: 0.9rem; }
.clock { display: grid; gap: 2px; }
.clock strong { font: 600 1.2rem/1.1 ui-monospace, monospace; }
.clock progress { width: 0; min-width: 100%; height: 3px; }
.play { min-width: 5.5rem; }
.spacer { flex: 1; }

@media (width < 56rem) {
  hgroup { flex: 1 0 55%; margin: 0; }
  .spacer { display: none; }
}
