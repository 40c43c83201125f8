.hatch { stroke: var(--shoal); stroke-width: 16; opacity: 0.35; }
.shallows { stroke: var(--shoal); stroke-opacity: 0.45; stroke-width: var(--px); }
.proposal { pointer-events: none; }
.proposal path { fill: none; stroke: var(--tone-color); stroke-linecap: round; stroke-linejoin: round; }
.swath { opacity: 0.14; }
.projected, .grounding { stroke-width: calc(2.2 * var(--px)); }
.proposal .other-way { stroke: var(--ink); stroke-width: calc(1.6 * var(--px)); stroke-dasharray: calc(5 * var(--px)) calc(5 * var(--px)); stroke-linecap: butt; }
.proposal .stop { stroke-dasharray: calc(3 * var(--px)) calc(2 * var(--px)); }
