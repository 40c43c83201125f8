.routine-switch { display: flex; align-items: center; gap: 0.75rem; height: 2rem; padding: 0 1rem; font-size: 0.82rem; white-space: nowrap; }
label { display: flex; align-self: stretch; align-items: center; font-size: inherit; }
input { margin-block: 0; }
