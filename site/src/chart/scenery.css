/* --px is about one screen pixel, in the chart's meters. */
text { text-anchor: middle; }
.shore { stroke: #8b9070; stroke-width: var(--px); }
.sounding { fill: #3f6580; font: italic calc(9 * var(--px)) var(--font-chart); }
.place { fill: #b9bc9c; font: calc(11 * var(--px)) var(--font-chart); letter-spacing: 0.06em; }
.water { fill: #8fb8d2; font: italic calc(11 * var(--px)) var(--font-chart); letter-spacing: 0.06em; }
.lane, .arrow, .ferry-line, .pier, .scale { fill: none; stroke-width: var(--px); }
.lane { stroke: rgb(205 130 220 / 0.06); stroke-width: 1100; stroke-linecap: square; }
.arrow { stroke: rgb(205 130 220 / 0.35); }
.ferry-line { stroke: rgb(205 130 220 / 0.25); stroke-dasharray: 160 110; }
.pier { stroke: #8b9070; stroke-width: 60; }
.scale { stroke: #b9bc9c; }
