.caption {
  fill: var(--tone-color);
  font-size: calc(11 * var(--px));
  stroke: var(--night);
  stroke-width: calc(3 * var(--px));
  paint-order: stroke;
  pointer-events: none;
}

.figures { text-anchor: middle; translate: var(--small); }

/* These are the steps at which chart.css changes the size of the lettering. */
@container (width < 1100px) or (height < 650px) { .figures { translate: var(--medium); } }
@container (width < 600px) or (height < 360px) { .figures { translate: var(--large); } }
