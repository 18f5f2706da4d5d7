@import "stet/look";

@palette { color: #a3161f; gray: warm }

:root {
  --radius: 4px;
  --font-size: 14px;
  --serif: "Iowan Old Style", "Palatino Linotype", Palatino, Georgia, serif;
  --mount: #eae1d0;
  --rule: #cdbfa9;
  --ink: #3b2620;
  --faded-ink: #6d584d;
}

body { margin: 0; }

.studio { display: grid; grid-template: minmax(0, 1fr) / 300px minmax(0, 1fr); height: 100dvh; color: var(--ink); background: var(--mount); }

/* The picture */

/* The zoom buttons are below the picture, so they never cover its border or a name. */
.plate { display: grid; grid-template: "frame frame frame" minmax(0, 1fr) ". caption zoom" 60px / 120px minmax(0, 1fr) 120px; margin: 0; }
.zoom { grid-area: zoom; position: relative; height: 42px; }
.frame { grid-area: frame; position: relative; overflow: hidden; }
.frame canvas { position: absolute; inset: 0; width: 100%; height: 100%; touch-action: none; cursor: crosshair; }
.frame .alert { position: absolute; top: 40%; left: 50%; translate: -50%; }

/* A hand that comes to rest beside the picture during a pen's stroke neither scrolls nor presses. */
.studio:has(.under-pen) { touch-action: none; }
.studio:has(.under-pen) :is(.panel, .zoom) { pointer-events: none; }

.names { position: absolute; inset: 0; width: 100%; height: 100%; max-width: none; pointer-events: none; user-select: none; }
.names line, .names rect { stroke: #24130f; }
.names circle { fill: #24130f; stroke: #f6efe1; }
.names text { fill: #24130f; stroke: #f6efe1; stroke-width: 4px; stroke-linejoin: round; paint-order: stroke; text-anchor: middle; text-rendering: geometricPrecision; white-space: pre; }

.brush-ring {
  position: absolute;
  aspect-ratio: 1;
  translate: -50% -50%;
  border: 1px solid var(--ink);
  border-radius: 50%;
  box-shadow: 0 0 0 1px #fff8;
  pointer-events: none;
}

.key-pointer { width: 9px; border-width: 2px; }
.frame canvas:focus-visible { outline-offset: -2px; }
.key-hint { display: none; position: absolute; top: 4px; left: 50%; translate: -50%; width: max-content; max-width: 90%; margin: 0; padding: 2px 10px; font-size: 13px; background: var(--mount); pointer-events: none; }
canvas:focus-visible + .key-hint { display: block; }

figcaption {
  grid-area: caption;
  margin: 0;
  padding: 4px 8px;
  font: italic 17px/1.35 var(--serif);
  color: var(--ink);
  text-align: center;
  text-wrap: balance;
}

.toasts { --toasts-inset: 24px 24px auto auto; }

/* The panel */

/* Only the controls scroll, so the results stay in view however long the list of labels is. */
.panel { display: grid; grid-template: minmax(0, 1fr) auto / minmax(0, 1fr); background: #f6efe1; border-right: 1px solid var(--rule); }
.controls { display: flex; flex-direction: column; gap: 14px; padding: 16px 20px 8px; overflow-y: auto; scrollbar-width: thin; scroll-padding-block: 26px; }
.controls > * { flex: none; }
.results { display: grid; gap: 10px; padding: 10px 20px 14px; border-top: 1px solid var(--rule); }

.panel h1 { margin: 0 0 6px; font: 400 25px/1.1 var(--serif); color: #8e121b; }
.panel p { margin: 0; color: var(--faded-ink); }

.panel section { display: grid; gap: 8px; }
.panel h2 { margin: 0; font: 600 11px/1 var(--font-sans); letter-spacing: 0.1em; text-transform: uppercase; color: var(--faded-ink); }
.panel button { min-width: 0; padding-inline: 2px; color: var(--ink); background: #fbf7ee; border-color: var(--rule); }
.panel button:hover { background: white; }
.panel button[aria-pressed="true"] { color: #fff6ea; background: #8e121b; }
.actions { display: grid; grid-auto-flow: column; grid-auto-columns: 1fr; gap: 4px; }
.hint { min-height: 3lh; font-size: 13px; }
.brush-size { display: flex; align-items: center; gap: 12px; font-size: 13px; white-space: nowrap; }
.tools, .choices { display: grid; grid-template-columns: repeat(3, 1fr); gap: 4px; }

.no-labels { font-size: 13px; }
.legend { display: grid; gap: 6px; margin: 0; padding: 0; list-style: none; }
.legend li { display: grid; grid-template-columns: 14px minmax(0, 1fr) auto 28px; gap: 0 6px; margin: 0; }
.legend .swatch { grid-row: 1 / 3; border: 1px solid #0006; border-radius: 3px; }
.legend input { grid-column: 2 / 4; width: 100%; min-width: 0; height: 24px; min-height: 0; padding: 0 5px; font: 15px var(--serif); color: var(--ink); background: #fbf7ee; border-color: var(--rule); text-overflow: ellipsis; }
.legend .flow-rate, .legend .share { padding-inline: 6px; font-size: 12px; font-variant-numeric: tabular-nums; color: var(--faded-ink); }
.legend button { grid-area: 1 / 4; height: 24px; min-height: 0; }

.figures { display: grid; grid-template-columns: 1fr 1fr; gap: 6px 12px; margin: 0; }
.figures dt { font-size: 12px; color: var(--faded-ink); }
.figures dd { margin: 0; font: 17px/1.2 var(--serif); font-variant-numeric: lining-nums tabular-nums; }

@media (max-width: 1060px) {
  .plate { grid-template: "frame" minmax(0, 1fr) "zoom" 42px "caption" 60px / minmax(0, 1fr); }
}

@media (max-width: 720px) {
  .studio { display: flex; flex-direction: column-reverse; height: auto; }

  /* The picture takes every swipe, so on a low screen it leaves room below and beside it to scroll by. */
  .plate { --room: max(100svh - 42px - 76px, 50svh); grid-template-rows: min(88vw, var(--room)) 42px 76px; }
  .frame { width: min(100%, var(--room) * 1.3); justify-self: center; }
  .panel { border-top: 1px solid var(--rule); border-right: 0; }
  figcaption { padding: 4px 12px; font-size: 15px; }
}
