.fan { scale: var(--symbol-scale); cursor: pointer; }
path { fill: var(--tone-color); fill-opacity: 0.45; stroke: var(--night); stroke-width: 0.6; }
.tone-clear { fill-opacity: 0.95; }
path:hover, .current { fill-opacity: 1; stroke: var(--ink); }
