label { gap: 0.1rem; }
input { width: 100%; margin: 0; }
.setting { display: flex; align-items: center; justify-content: space-between; color: var(--faint); font-weight: 400; }
.setting b { color: var(--ink); font-weight: 600; }

.verdict {
  min-height: 5.2rem;
  padding: 0.55rem 0.75rem;
  border: 1px solid color-mix(in srgb, var(--tone-color) 45%, transparent);
  border-radius: var(--radius);
  background: color-mix(in srgb, var(--tone-color) 10%, transparent);
}

.verdict strong { color: var(--tone-color); font-size: 1rem; }
.verdict ul { margin: 0; padding: 0; list-style: none; font-size: 0.82rem; }
