.chart { grid-area: chart; anchor-name: --chart; display: grid; grid-template: auto minmax(0, 1fr) / minmax(0, 1fr); min-height: 0; min-width: 0; }
.picture { position: relative; container-type: size; }

/* Symbols and lettering stay about the same size on screen, whatever the window and the zoom.
   figures.stet and figures.css have these three sizes too. */
svg {
  --meters-a-pixel: 15;
  --symbol-scale: calc(var(--meters-a-pixel) / var(--zoom));
  --px: calc(var(--symbol-scale) * 1px);
  user-select: none;
}

@container (width < 1100px) or (height < 650px) { svg { --meters-a-pixel: 21; } }
@container (width < 600px) or (height < 360px) { svg { --meters-a-pixel: 36; } }

@media (width < 56rem) {
  .chart { position: sticky; top: 0; z-index: 5; background: var(--night); }
  .picture { height: min(61vw, 55dvh); }
}
