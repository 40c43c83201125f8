/* chart.css picks the place that suits the window. */
.figures { text-anchor: middle; translate: var(--for-window); }
