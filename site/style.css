@import "stet/look";

@palette { color: #3fb6d3 }

:root {
  --font-size: 14px;
  --radius: 6px;
  --spacing: 3.5px;
  --font-chart: Georgia, "Liberation Serif", serif;
  --sidebar-width: 25rem;
  --night: #060f18;
  --panel: #0c1823;
  --raised: #132535;
  --rule: #1f3446;
  --ink: #dfeaf2;
  --faint: #8fa6b8;
  --close: #ff7468;
  --possible: #f6bd4f;
  --safe: #a5cde0;
  --clear: #5fdca0;
  --shoal: #cf96f5;
  --background: var(--night);
  --card: var(--panel);
  --popover: var(--panel);
  --muted: var(--raised);
  --accent: var(--rule);
  --secondary: var(--raised);
  --border: var(--rule);
  --muted-foreground: var(--faint);
}

body { background: var(--night); color: var(--ink); font-variant-numeric: tabular-nums; }

/* A risk or a verdict has the same color wherever it's shown. */
.tone-close { --tone-color: var(--close); }
.tone-possible { --tone-color: var(--possible); }
.tone-safe { --tone-color: var(--safe); }
.tone-clear { --tone-color: var(--clear); }
.tone-shoal { --tone-color: var(--shoal); }

.console {
  display: grid;
  grid-template:
    "bar bar" auto
    "chart side" minmax(0, 1fr)
    "under side" auto / minmax(0, 1fr) var(--sidebar-width);
  height: 100dvh;
  background: var(--night);
  color: var(--ink);
}

.sidebar { grid-area: side; overflow-y: auto; background: var(--panel); border-left: 1px solid var(--rule); }
.panel { display: grid; grid-template-columns: minmax(0, 1fr); align-content: start; gap: 0.6rem; padding: 0.8rem 1rem; }
.panel > header { display: flex; align-items: center; justify-content: space-between; gap: 0.5rem; }
.panel h2 { margin: 0; color: var(--faint); font-size: 0.72rem; letter-spacing: 0.1em; text-transform: uppercase; }
.panel p { margin: 0; }
.sidebar > * + * { border-top: 1px solid var(--rule); }
.link-note { margin: 0; padding: 0.6rem 1rem; color: var(--possible); font-size: 0.82rem; overflow-wrap: anywhere; }

.under {
  grid-area: under;
  display: grid;
  grid-template: minmax(0, 1fr) / minmax(0, 1fr) auto;
  height: clamp(9.5rem, 24dvh, 12rem);
  background: var(--panel);
  border-top: 1px solid var(--rule);
}

.replaying .under { grid-template-columns: minmax(0, 2fr) minmax(0, 1fr); height: clamp(12rem, 27dvh, 14rem); }
.replaying .under > :last-child { border-left: 1px solid var(--rule); }

/* Alerts keep to the room that the bar and the chart leave, and scroll if there are more than fit.
   The widget sets its own max-height inline. The first here is for a browser with no anchors. */
.toasts {
  --toasts-inset: auto var(--sidebar-width) 0 0;
  box-sizing: border-box;
  grid-template-columns: repeat(auto-fill, minmax(min(23rem, 100%), 1fr));
  gap: 0 0.25rem;
  width: auto;
  max-width: none;
  max-height: min(9rem, 15dvh) !important;
  max-height: calc(100dvh - anchor-size(--bar height) - anchor-size(--chart height)) !important;
  padding: 0 0.5rem;
  overflow-y: auto;
}

.toasts:popover-open { display: grid; }
.toast { margin: 0 0 0.25rem; padding: 0.25rem 0.25rem 0.25rem 0.6rem; font-size: 0.8rem; }

/* An alert has a Dismiss button of its own. */
.toast-dismiss { display: none; }

/* On a narrow screen the panels scroll under the chart, so an advisory's track stays in view. */
@media (width < 56rem) {
  .console { display: flex; flex-direction: column; height: auto; }
  .replaying .sidebar { order: 1; }
  .sidebar { border-left: none; }
  .under, .replaying .under { display: block; height: auto; }

  /* The log's height is fixed, so that the debrief's buttons stay put as the time changes. */
  .replaying .under > :last-child { height: 8rem; border-block: 1px solid var(--rule); border-left: none; }
  .toasts { --toasts-inset: auto 0 0 0; }
}
