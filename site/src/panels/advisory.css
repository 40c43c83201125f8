label { gap: 0.1rem; }
.strip, input { grid-area: 2 / 1; align-self: center; }
.strip { display: flex; align-items: center; gap: 1px; margin-inline: 5px; }
.strip i { flex: 2; height: 6px; background: var(--tone-color); border-radius: 1px; }

/* A clear setting stands taller, so it can be found without telling the colors apart. */
.strip .tone-clear { height: 16px; }
.strip i:is(:first-child, :last-child) { flex: 1; }
input { appearance: none; width: 100%; height: 28px; margin: 0; background: none; cursor: pointer; }
input::-webkit-slider-runnable-track { height: 24px; background: none; }
input::-moz-range-track { background: none; }
input::-webkit-slider-thumb { appearance: none; width: 10px; height: 24px; margin: 0; border: 2px solid var(--night); border-radius: 5px; background: white; }
input::-moz-range-thumb { width: 6px; height: 20px; border: 2px solid var(--night); border-radius: 5px; background: white; }
.setting { display: flex; align-items: center; justify-content: space-between; color: var(--faint); font-weight: 400; }
.setting button { white-space: nowrap; }
.setting b { color: var(--ink); font-weight: 600; }

/* It always has room for a clear verdict, so that the buttons below stay put as a slider moves. */
.verdict {
  min-height: 8.55rem;
  padding: 0.55rem 0.75rem;
  border: 1px solid color-mix(in srgb, var(--tone-color) 45%, transparent);
  border-radius: var(--radius);
  background: color-mix(in srgb, var(--tone-color) 10%, transparent);
}

.verdict strong { color: var(--tone-color); font-size: 1rem; }
.verdict ul { margin: 0; padding: 0; list-style: none; font-size: 0.82rem; }
