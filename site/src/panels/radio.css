.radio { min-height: 0; font-size: 0.82rem; grid-template-rows: auto minmax(0, auto); }
.calls { overflow-y: auto; }
.calls:empty { display: none; }
.call { display: grid; grid-template-columns: auto 1fr auto; gap: 0.75rem; padding-block: 0.15rem; }
time, .is-waiting { color: var(--faint); }
.is-answered { color: var(--clear); }
.is-unanswered { color: var(--close); }
