figure { margin: 0; }
svg { display: block; width: 100%; }
text { fill: var(--faint); font-size: 10px; }
figcaption { color: var(--faint); font-size: 0.72rem; line-height: 1.3; }
.doubt { fill: var(--possible); opacity: 0.3; }
.predicted { fill: none; stroke: var(--ink); stroke-width: 1.5; }
.level { stroke: var(--rule); }
.limit { stroke: var(--close); stroke-dasharray: 3 3; }
.foreseen { stroke: var(--possible); stroke-width: 1.5; }
