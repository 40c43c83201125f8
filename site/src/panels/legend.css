.legend { border-left: 1px solid var(--rule); overflow-y: auto; }
ul { display: grid; grid: repeat(5, auto) / auto-flow auto; gap: 0.25rem 1.25rem; margin: 0; padding: 0; color: var(--faint); font-size: 0.78rem; }
li { display: flex; align-items: center; gap: 0.5rem; max-width: 13.2em; margin: 0; line-height: 1.25; }
svg { width: 30px; fill: var(--safe); stroke: var(--panel); }
i { flex: none; width: 14px; height: 9px; border-radius: 2px; background: var(--tone-color); }
.line { height: 2px; }
