ol { display: grid; gap: 0.5rem; margin: 0; padding: 0; list-style: none; }
.worked-call { display: grid; grid-template-columns: auto minmax(0, 1fr); gap: 0 0.6rem; margin: 0; font-size: 0.82rem; }
button { grid-row: span 2; align-self: start; }
button[aria-current="true"] { border-color: var(--primary); color: var(--primary-text); }
small { color: var(--faint); font-size: 0.75rem; }
b { color: var(--close); font-weight: 400; }
