.fan { scale: var(--symbol-scale); cursor: pointer; }
path { fill: var(--tone-color); fill-opacity: 0.55; stroke: var(--night); stroke-width: 0.6; }
path:hover, .current { fill-opacity: 1; stroke: var(--ink); }
