path, circle { fill: none; stroke: var(--tone-color); stroke-width: calc(1.2 * var(--px)); }
.track { stroke: var(--ink); opacity: 0.45; }
.approach { stroke-dasharray: calc(2 * var(--px)) calc(4 * var(--px)); opacity: 0.7; }
.gap { stroke-width: calc(2.5 * var(--px)); stroke-linecap: round; }
.aside { opacity: 0.4; }
