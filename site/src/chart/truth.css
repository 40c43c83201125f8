.site, .real { scale: var(--symbol-scale); fill: white; font-size: 10.5px; pointer-events: none; }
.site path { fill: var(--night); stroke: white; }
.site text { text-anchor: middle; font-weight: 700; }
.real text { text-anchor: end; font-style: italic; stroke: var(--night); stroke-width: 3; paint-order: stroke; }
.error { stroke: white; stroke-width: var(--px); stroke-dasharray: 50 50; }
