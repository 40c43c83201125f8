.ship { pointer-events: none; }
.leader { fill: none; stroke: var(--tone-color); stroke-width: calc(1.5 * var(--px)); opacity: 0.8; }
.patch { fill: var(--tone-color); fill-opacity: 0.16; stroke: var(--tone-color); stroke-opacity: 0.5; stroke-width: var(--px); }
.symbol { scale: var(--symbol-scale); pointer-events: auto; cursor: pointer; outline: none; }
.target { fill: transparent; }
.symbol:is(:hover, :focus-visible, .chosen) .target { stroke: var(--ink); stroke-dasharray: 13.35; stroke-dashoffset: -6.7; }
.symbol:focus-visible .target { stroke-width: 2.5; }
.hull { fill: var(--tone-color); stroke: var(--night); }
.name { fill: var(--ink); font-size: 12px; font-weight: 600; stroke: var(--night); stroke-width: 3; paint-order: stroke; stroke-linejoin: round; }
.age { fill: var(--possible); font-size: 10.5px; font-weight: 400; }
.silent .hull { fill: var(--night); stroke: var(--tone-color); stroke-width: 1.4; }
.silent .patch { stroke-dasharray: 90 70; stroke-opacity: 0.8; fill-opacity: 0.11; }
.reckoned, .fix { fill: none; stroke: var(--faint); stroke-width: var(--px); }
.reckoned { stroke-dasharray: 25 70; }

@media (prefers-reduced-motion: no-preference) {
  .moving { transition: translate var(--glide) linear; }
}
