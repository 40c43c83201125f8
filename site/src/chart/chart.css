.chart { grid-area: chart; anchor-name: --chart; display: grid; grid-template: auto minmax(0, 1fr) / minmax(0, 1fr); min-height: 0; min-width: 0; }
.picture { position: relative; container-type: size; }

/* The chart and its figures each give a value for every Scale in lettering.stet, and this picks one. */
svg, svg :global(.figures) { --for-window: var(--small); }
@container (width < 1100px) or (height < 650px) { svg, svg :global(.figures) { --for-window: var(--medium); } }
@container (width < 600px) or (height < 360px) { svg, svg :global(.figures) { --for-window: var(--large); } }

/* Symbols and lettering stay about the same size on screen, whatever the window and the zoom. */
svg {
  --meters-a-pixel: var(--for-window);
  --symbol-scale: calc(var(--meters-a-pixel) / var(--zoom));
  --px: calc(var(--symbol-scale) * 1px);
  user-select: none;
}

/* A pass's figures and "Too shallow" look alike. */
svg :global(.caption) {
  fill: var(--tone-color);
  font-size: calc(11 * var(--px));
  stroke: var(--night);
  stroke-width: calc(3 * var(--px));
  paint-order: stroke;
  pointer-events: none;
}

@media (width < 56rem) {
  .chart { position: sticky; top: 0; z-index: 5; background: var(--night); }
  .picture { height: min(61vw, 55dvh); }
}
