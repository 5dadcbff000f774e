@import "stet/look";

@palette { color: #e9a23b; gray: cool }

:root { color-scheme: dark; --font-heading: "Iowan Old Style", Palatino, Georgia, serif; }
html, body { height: 100%; overflow: hidden; background: #04060d; }

/* A finger may scroll, but nothing zooms, since a pinch on the cave steers and couldn't undo it. */
* { touch-action: pan-x pan-y; }
canvas { position: fixed; inset: 0; width: 100%; height: 100%; touch-action: none; cursor: crosshair; }

/* The words lie around the edges, and let the pointer through to the cave. */
main {
  position: fixed;
  inset: 0;
  display: grid;
  grid-template: "heading heading tools" auto ". . ." 1fr "trace caption caption" auto / 17rem minmax(0, 1fr) minmax(0, auto);
  gap: 0.75rem 2rem;
  padding: 1.1rem 1.4rem;
  color: #b4bfd4;
}
main > :where(header, nav, figure, .caption) { position: relative; margin: 0; pointer-events: none; user-select: none; }
main > * button { pointer-events: auto; }

/* Every layout leaves its second row empty. The camera keeps the bird there, or in the gaps beside it. */
.clearing { grid-area: 2 / 1 / 3 / -1; margin-block: -0.75rem; }

.air { color: #62d3e8; }
.wall { color: #f7bb62; }
.phantom { color: #b58af0; }
.moth { color: #b9e88b; }
.knock { color: #ff8a7a; }

header { grid-area: heading; text-shadow: 0 0 0.5rem #04060d; }
h1 { margin: 0; font-size: 1.45rem; font-weight: 400; letter-spacing: 0.02em; color: #f2e9da; }
.figures { display: flex; flex-wrap: wrap; gap: 0 1rem; margin: 0.2rem 0 0; padding: 0; list-style: none; font-size: 0.85rem; font-variant-numeric: tabular-nums; }
.figures li { margin: 0; }

nav { grid-area: tools; display: flex; align-items: start; gap: 0.25rem; }
nav button { flex: 0 1 auto; min-width: 0; color: #b4bfd4; }
nav button[aria-pressed="true"] { color: #f7bb62; background: #f7bb6222; }

figure { grid-area: trace; align-self: end; padding: 0.4rem 0.6rem; border-radius: 0.5rem; background: #0a1222e6; }
figure svg { display: block; width: 100%; height: 3.2rem; }
figure :is(line, polyline) { fill: none; stroke: currentColor; stroke-width: 1.3; stroke-linejoin: round; vector-effect: non-scaling-stroke; }
figcaption { display: flex; gap: 0.8rem; margin-top: 0.25rem; font-size: 0.75rem; }
figcaption .air { margin-right: auto; }

.caption { grid-area: caption; align-self: end; justify-self: end; display: flex; align-items: center; gap: 1.2rem; text-align: right; text-shadow: 0 0 0.5rem #04060d; }
.caption p { margin: 0; }
.caption strong { display: block; font: 1.25rem/1.4 var(--font-heading); color: #f2e9da; }
.caption em { font-style: normal; font-weight: 600; color: #f7bb62; }
.caption button { flex: none; text-shadow: none; }
.caption .link { position: relative; white-space: nowrap; }
.caption .link::after { content: ""; position: absolute; inset: -1rem -0.3rem 0; }
main:not(:has(figure)) .caption { grid-column: 1 / -1; }
.choices { flex: none; display: flex; gap: 0.5rem; }

/* The Click button has the corner, and whatever shares that makes room for it. */
main:has(.clicker) figure { margin-right: var(--beside-trace, 0); }
main:has(.clicker) .caption { margin-right: var(--beside-caption, 5.25rem); }
.clicker { grid-area: caption; position: relative; place-self: end; width: 4.25rem; height: 4.25rem; padding: 0; border: 1px solid; border-radius: 50%; color: #62d3e8; background: #0a1222e6; touch-action: none; user-select: none; }
.clicker:active { background: #17394a; }
.clicker.spent { color: #6b7690; }

/* A dialog's heading and buttons stay in view. In a tiny window, they and the gaps shrink to fit. */
dialog {
  --space: min(0.75rem, 3vmin);
  display: flex;
  flex-direction: column;
  gap: var(--space);
  max-width: calc(100vw - 2 * var(--space));
  max-height: calc(100dvh - 2 * var(--space));
  padding: calc(2 * var(--space));
  background: #0c1324;
  border-color: #222d47;
}
dialog > * { flex: none; margin: 0; }
.instructions { flex: 0 1 auto; overflow-y: auto; margin-inline: calc(-1 * var(--space)); padding-inline: var(--space); border-radius: 0.25rem; }
:is(.instructions, .bests):focus-visible { outline: 1px solid #4a5b82; }
dialog p { color: #cdd6e6; }
dialog p svg { display: inline; vertical-align: -0.15em; }

.logbook .bests { flex: 0 1 auto; min-height: 0; max-height: 26rem; padding: 0; }
.bests tr { --row-background: #0c1324; }
.bests tbody tr:hover { --row-background: #182341; }
.bests :is(th, td) { padding-inline: 0 0.3rem; }
.bests th { font-size: min(0.85rem, 3.4vw); background: #0c1324; }
.bests .row-link { color: #f7bb62; text-decoration: underline; }

/* The table sets its widths inline, and they'd be too wide for a phone. */
.bests table { width: 100% !important; min-width: 0 !important; }
.bests :is(col, th) { width: 20% !important; }
.logbook .trouble { margin: 0; font-size: 0.85rem; color: #ff8a7a; }
.logbook > footer { display: flex; flex-wrap: nowrap; align-items: start; gap: 0.5rem; }
.logbook form { flex: 1; display: grid; grid-template-columns: minmax(0, 1fr) auto; gap: 0.25rem 0.5rem; }
.logbook form .trouble { grid-column: 1 / -1; }

@media (max-width: 10rem), (max-height: 10rem) {
  dialog { width: 27rem; }
  dialog :is(h2, button) { font-size: 11vmin; }
  dialog button { height: auto; min-height: 0; padding-block: 0; }
}

@media (max-width: 44rem) {
  main { grid-template: "heading" auto "." 1fr "caption" auto "trace" auto "tools" auto / minmax(0, 1fr); padding: 0.9rem; }
  main { --beside-trace: 5rem; --beside-caption: 0; }
  nav { justify-content: space-between; gap: 0; }
  .clicker { grid-area: trace; }
  figure svg { height: 2.2rem; }
  .caption { justify-self: center; flex-direction: column; gap: min(0.5rem, 0.8vh) 0.5rem; font-size: min(1em, 4.1vw); text-align: center; }
  .caption strong { font-size: min(1.25rem, 4.4vw); }
}

/* A phone on its side has no height to stack them in, so they go back to the corners. */
@media (min-width: 32rem) and (max-width: 44rem) and (orientation: landscape) {
  main { grid-template: "heading heading tools" auto ". . ." 1fr "trace caption caption" auto / 13rem minmax(0, 1fr) minmax(0, auto); column-gap: 1rem; }
  main { --beside-trace: 0; --beside-caption: 5rem; }
  h1 { font-size: 1.05rem; }
  nav button { width: 2.25rem; }
  .clicker { grid-area: caption; }
  .caption { justify-self: end; flex-direction: row; font-size: 0.85rem; text-align: right; }
  .caption strong { font-size: 1rem; }
}
