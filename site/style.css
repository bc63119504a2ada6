@import "stet/look";

@palette { color: #3f7d34; gray: warm }

:root {
  --font-heading: "Iowan Old Style", "Palatino Linotype", Palatino, Georgia, "Liberation Serif", serif;
  --radius: 10px;
  --paper: light-dark(#faf6ea, #191c16);
  --sunlight: #f2b01e;
}

body { background: var(--paper) }

/* The frame: a bar of plots, then the garden beside the notebook. */

.game {
  display: grid;
  grid-template: auto minmax(0, 1fr) / minmax(0, 1fr);
  gap: 10px;
  height: 100dvh;
  min-height: 600px;
  max-width: 1700px;
  margin: auto;
  padding: 10px 16px 16px;
}

.game > header { display: flex; align-items: center; gap: 4px 20px }
.game h1 {
  display: flex;
  align-items: center;
  gap: 8px;
  margin: 0;
  font-size: 1.45rem;
  white-space: nowrap;
}
.game h1 svg { color: var(--primary-text) }

.game nav { display: flex; gap: 2px; margin-left: auto; padding: 3px; overflow-x: auto }
.game nav button {
  flex: none;
  padding: 4px 9px;
  border-radius: 8px;
  font-size: 0.82rem;
  text-align: center;
}
.game nav button:hover { background: var(--accent) }
.game nav button[aria-current="true"] {
  background: var(--primary);
  color: var(--primary-foreground);
}
.stars { display: flex; justify-content: center; gap: 1px }
.stars span { display: flex; opacity: 0.4 }
.stars svg { width: 11px; height: 11px }
.stars .won { opacity: 1 }
.stars .won svg { color: #c98a06; fill: #ffcb3d }

.game > main { display: grid; grid-template: minmax(0, 1fr) / minmax(0, 1fr) 400px; gap: 18px }

.stage {
  display: grid;
  grid-template: minmax(0, 1fr) / minmax(0, 1fr);
  overflow: hidden;
  border: 1px solid var(--border);
  border-radius: 16px;
  background: var(--card);
}

.notebook { display: flex; flex-direction: column; gap: 12px; padding: 0 4px; overflow-y: auto }
.notebook > * { flex: none }
.notebook h2 { margin: 0; font: bold 1.7rem var(--font-heading) }
.notebook h2 small {
  margin-left: 4px;
  color: var(--muted-foreground);
  font: italic 1rem var(--font-heading);
}
.notebook > header {
  display: flex;
  flex-wrap: wrap;
  align-items: center;
  justify-content: space-between;
}
.notebook > header p { width: 100%; margin: 2px 0 0; color: var(--muted-foreground) }

/* The garden keeps its daylight colors in dark mode. */

.sky {
  position: relative;
  background: linear-gradient(
    color-mix(in oklab, #7cc2ee, #8f9fd8 var(--dusk)),
    color-mix(in oklab, #e6f5f4, #ffd29c var(--dusk)) 55%
  );
}

.scene {
  position: absolute;
  inset: 0;
  width: 100%;
  height: 100%;
  user-select: none;
  touch-action: none;
  /* room.stet reads these to place the knobs, so size the knobs and the numbers only by them. */
  --knob-scale: 1;
  --tag-scale: 1;
}
.scene:focus-visible { border-radius: 15px 15px 0 0; outline-offset: -2px }
.scene path { stroke-linecap: round; stroke-linejoin: round }
.scene text { text-anchor: middle; dominant-baseline: central }

.sun path { stroke: #ffc933; stroke-width: 4 }
.sun .disc { fill: #ffd84a; stroke: #fff3b0; stroke-width: 3 }
.sun-path { fill: #fff; opacity: 0.75 }

.far-hills { fill: #a9cdbb }
.near-hills { fill: #a3c48c }
.lawn { fill: #b9cf86 }
.soil { fill: #c9a273; stroke: #b48c5e; stroke-width: 3 }
.pebbles { stroke: #ad8558; stroke-width: 4.5 }
.tufts { fill: none; stroke: #8fae5d; stroke-width: 2 }
.compass { fill: #6d4b2b; font: bold 20px var(--font-heading) }

.stem { stroke: #6f9f3f }
.bud > * { transition: scale 0.9s cubic-bezier(0.3, 1.5, 0.5, 1), fill 0.9s }
.bud-petals { fill: #ffc61f; stroke: #b8740a; stroke-width: 0.8; scale: 0.2 }
.sepals { fill: #7db548; stroke: #3c6b2a; stroke-width: 0.7 }
.bud circle { fill: #f2c230; stroke: #3c6b2a; stroke-width: 0.7 }
.bud.open .bud-petals { scale: 1 }
.bud.open circle { fill: #59381c; scale: 1.7 }
.stalk { stroke: #6f9f3f; stroke-width: 4.5 }
.blade { stroke: #1f4423; stroke-width: 1.2; transition: fill 0.45s linear }
.fold { fill: #0b2a10; opacity: 0.08 }
.veins { fill: none; stroke: #f5ffd6; stroke-width: 1.1; opacity: 0.35 }
.rays { stroke: #fff08a; stroke-width: 2.3; opacity: 0.85 }
/* A change of `opacity` would be given a layer of its own, which is slow inside a leaf's clips. */
.shade { fill: #06202b; fill-opacity: 0.48; transition: fill-opacity 0.3s }
.tinted .shade { fill-opacity: 0.22 }
.ground-shadows { fill: #1d2a33; opacity: 0.24 }
.ground-shadows .of-stem { stroke: #1d2a33 }

.leaf { cursor: grab }
.leaf.pinned, .pinned-tag { cursor: pointer }
.leaf:hover .blade { stroke: #fff; stroke-width: 2 }
.shade, .rays, .stem, .bud, .orbit, .selection, .outline { pointer-events: none }
.tag > * { scale: var(--tag-scale) }
.tag circle { fill: #173a1d; opacity: 0.8 }
.tag text { fill: #fff; font-size: 11px; font-weight: 600 }
.pinned-tag circle { opacity: 1 }
.tag .pin circle { fill: #fff; stroke: #173a1d }
.tag .pin svg { color: #b3261e; fill: currentColor }
.orbit { fill: none; stroke: #fff; stroke-width: 1.5; stroke-dasharray: 2 7 }
.selection { fill: none; stroke: #fff; stroke-width: 2.5 }
.outline { fill: none; stroke-dasharray: 7 7 }
.outline .halo { stroke: #fff; stroke-width: 5.5 }
.outline .dashes { stroke: #b3206b; stroke-width: 3 }
.knob { scale: var(--knob-scale); cursor: grab }
.knob.tilt { cursor: ns-resize }
.knob circle { fill: #fff; stroke: #2c5a28; stroke-width: 1.5 }
.knob:hover circle { fill: #fff1b8 }
.knob path { fill: none; stroke: #2c5a28; stroke-width: 2 }
.scene.dragging { cursor: grabbing }

/* What's in front of the seedling is see-through, unless the point is to see what the sun does. */
.scenery { pointer-events: none }
.sky:not(.seen-sun) .scenery.in-front { opacity: 0.35 }
.fence .edges { fill: none; stroke: #6e4f33; stroke-width: 5 }
.fence .boards { fill: #b38e66; transition: fill 0.4s }
.fence.lit .boards { fill: #ecd0a2 }
.neighbor .stem, .neighbor .stalk { stroke: #63885c }
.neighbor .blade { stroke: #3d5f47 }
.petals { fill: #ffc61f; stroke: #cf8a0c; stroke-width: 1.2 }
.heart { fill: #59381c }
.heart.from-behind { fill: #63885c }
.seeds { stroke: #b9843c; stroke-width: 3.2 }

.overlay {
  position: absolute;
  inset-inline: 12px;
  display: flex;
  align-items: center;
  justify-content: space-between;
  gap: 6px;
  pointer-events: none;
}
.overlay > * { pointer-events: auto }
.overlay.top { top: 12px }
.overlay.bottom { bottom: 12px; flex-wrap: wrap-reverse }
.tools {
  display: flex;
  flex-flow: row;
  gap: 0;
  margin: 0;
  padding: 2px;
  border: 0;
  border-radius: var(--radius);
  background: var(--secondary);
}
.legend {
  display: flex;
  align-items: center;
  gap: 8px;
  margin: 0;
  padding: 6px 12px;
  border-radius: var(--radius);
  background: var(--secondary);
  font-size: 0.85rem;
}
.scale { display: flex; overflow: hidden; border-radius: 5px }
.scale span { width: 8px; height: 10px }

/* The bar under the garden. */

.timeline { display: flex; align-items: center; gap: 8px 20px; padding: 10px 16px 6px }
.hours { flex: 1; min-width: 0 }
/* The slider's thumb stops under the middle of each hour's bar. */
.hours input { display: block; width: calc(100% * 10 / 11 + 16px); margin: 0 auto }
.chart { display: flex; height: 38px; margin: 0; padding: 0; list-style: none }
.chart li { position: relative; flex: 1; margin: 0 }
.chart span { position: absolute; inset: auto 18% 0 }
.caught { border-radius: 3px 3px 0 0; background: var(--sunlight); transition: height 0.3s }
.rival { border-top: 2px solid var(--muted-foreground); background: #8882 }
.outdated .caught, .outdated .total, .outdated .bar span { opacity: 0.45 }
.key {
  display: flex;
  justify-content: space-between;
  margin: -2px 0 0;
  color: var(--muted-foreground);
  font-size: 0.78rem;
}
.key .caught, .key .rival {
  display: inline-block;
  width: 12px;
  margin: 0 5px 0 12px;
  vertical-align: middle;
}
.key span span { height: 9px }
.clock { width: 7.5rem; margin: 0; color: var(--muted-foreground); font-size: 0.85rem }
.clock strong { display: block; color: var(--foreground); font: bold 1.5rem var(--font-heading) }
.run {
  min-width: 11rem;
  min-height: 46px;
  border-color: #cf9410;
  background: #ffcb3d;
  color: #3a2a00;
  font-size: 1rem;
  font-weight: 600;
}
.run:hover { background: #ffd866 }

/* The notebook. */

.scoreboard, .leaf-controls, .hint, .ledger {
  padding: 8px 14px 10px;
  border: 1px solid var(--border);
  border-radius: 12px;
  background: var(--card);
}
.scoreboard p { margin: 0 }
.scoreboard header {
  display: flex;
  min-height: 42px;
  align-items: center;
  justify-content: space-between;
  gap: 8px;
}
.total { color: var(--muted-foreground); white-space: nowrap }
.total.none { font: italic 1.4rem var(--font-heading) }
.total strong {
  color: var(--foreground);
  font: bold 2.2rem var(--font-heading);
  font-variant-numeric: lining-nums tabular-nums;
}
.change { font-size: 0.85rem; text-align: right }
.marks { display: flex; gap: 6px; height: 44px; margin: 0; padding: 0; list-style: none }
.marks li {
  display: grid;
  flex: 1 1 auto;
  grid-template: 22px auto / 1fr auto;
  align-items: center;
  gap: 0 3px;
  margin: 0;
}
.marks svg { width: 20px; height: 20px; color: var(--input) }
.marks .earned svg { color: #c98a06; fill: #ffcb3d; animation: pop 0.5s }
.bar { height: 9px; overflow: hidden; border-radius: 5px; background: var(--accent) }
.bar span {
  display: block;
  height: 100%;
  background: var(--sunlight);
  transition: width 0.3s linear;
}
.mark {
  grid-column: 1 / -1;
  color: var(--muted-foreground);
  font-size: 0.85rem;
  text-align: right;
  white-space: nowrap;
}
.mark b { color: var(--foreground) }
.searching { align-items: center; color: var(--muted-foreground) }
.scoreboard .verdict { min-height: 2.9em; margin-top: 4px }
.scoreboard footer {
  display: flex;
  align-items: center;
  gap: 6px;
  min-height: 28px;
  font-size: 0.85rem;
}
.scoreboard footer .end { margin-left: auto }
.record { color: var(--muted-foreground) }

@keyframes pop { 40% { scale: 1.7; rotate: 20deg } }

.leaf-controls header { display: flex; align-items: center; gap: 2px }
.leaf-controls h3 { margin: 0 8px 0 0; font: bold 1.1rem var(--font-heading) }
#pin { flex: none; gap: 3px; margin-right: 6px; padding-inline: 6px }
#pin[aria-pressed="true"] { background: var(--primary); color: var(--primary-foreground) }
.leaf-controls header p { flex: 1; margin: 0; color: var(--muted-foreground); font-size: 0.85rem }
.slider {
  display: grid;
  grid-template-columns: 2.2rem minmax(0, 1fr) 4.6rem;
  align-items: center;
  gap: 8px;
}
.slider input { width: 100%; margin: 0 }
.reading { font-variant-numeric: tabular-nums; text-align: right }
.thief { margin: 2px 0 0; color: var(--muted-foreground); font-size: 0.85rem }

.hint {
  display: grid;
  grid-template-columns: minmax(0, 1fr) auto;
  align-items: center;
  column-gap: 8px;
  padding-block: 8px;
  font-size: 0.85rem;
  scroll-margin: 4px;
}
.hint > div { display: contents }
.hint p { margin: 0 }
.hint .places { grid-column: 1 / -1; font-weight: 600 }
.hint button { grid-area: 1 / 2; align-self: start; width: 6.9rem; padding-inline: 0 }

.notebook > .ledger {
  display: flex;
  flex: 0 1 auto;
  flex-direction: column;
  min-height: 192px;
  padding-top: 2px;
  background: var(--background);
}
.ledger > div { min-height: 0 }
.ledger .totals td { position: sticky; bottom: 0; z-index: 1; background: var(--background) }
.ledger table :is(td, th) { height: 27px; padding-block: 0; white-space: nowrap }
/* Four columns have to fit a phone, or the narrow notebook with two scroll bars. Any room that's
   left is shared among them, and in a wide font the headings' arrows can take a line of their own. */
.ledger table :is(td, th) { padding-inline: 2px 0 }
.ledger table :is(td, th):first-child { padding-inline: 0 18px }
.ledger th button { flex-wrap: wrap; gap: 0 1px; height: auto; min-height: 27px }
.ledger .row-link { display: flex; align-items: center; gap: 6px; min-height: 0; padding: 0 }
.leaf-name { display: flex; align-items: center; gap: 4px }
/* The pin hangs in its cell's padding, so that pinning doesn't move the columns. */
.leaf-name .pin { display: flex; margin-right: -18px; color: light-dark(#b3261e, #ff8a80) }
.leaf-name svg { width: 14px; height: 14px; fill: currentColor }
.ledger th:first-child { text-align: start }
.ledger th:first-child button { flex-direction: row; justify-content: start }
.ledger small { color: var(--muted-foreground) }
.ledger > p { margin: 6px 2px 0; color: var(--muted-foreground); font-size: 0.8rem }
.ledger > .more-rows { display: flex; justify-content: center; gap: 6px; margin: 0; padding-top: 4px }
.more-rows span {
  display: flex;
  align-items: center;
  gap: 3px;
  padding: 0 8px;
  border-radius: 9px;
  background: var(--accent);
  color: var(--foreground);
}
.ledger .totals td {
  border-top: 2px solid var(--input);
  font-weight: bold;
  font-variant-numeric: tabular-nums;
}
.ledger .totals td + td { text-align: end }
.ledger.outdated td + td, .outdated .swatch, .outdated .thief { opacity: 0.55 }
.swatch { width: 14px; height: 14px; border: 1px solid #1f4423; border-radius: 2px 11px }

/* How to play. */

.how-to-play { width: min(52rem, 94vw); max-width: none }
.how-to-play header { display: flex; align-items: center; justify-content: space-between }
.how-to-play :is(h2, h3) { font-family: var(--font-heading) }
.how-to-play h3 { margin: 0 0 2px; font-size: 1.1rem }
.how-to-play p { margin: 0 0 14px }

@media (max-width: 1150px) {
  .game > main { grid-template-columns: minmax(0, 1fr) 350px }
  .game > header { column-gap: 6px }
  .game h1 { font-size: 1.2rem }
  .game nav button { padding-inline: 5px; font-size: 0.78rem }
  /* Beside Pin this may take two lines, which mustn't be taller than the buttons. */
  .leaf-controls header p { font-size: 0.8rem; line-height: 1 }
  .run { min-width: 10rem }
  .clock { width: 6.5rem }
}

/* On a narrow screen it's all one column, with the plot's heading above the picture. The picture
   leaves room for the bar and the sliders under it, so that they all show together. */
@media (max-width: 940px) {
  .game { display: block; height: auto; max-width: 720px; padding: 6px 10px 24px }
  .game > header { flex-wrap: wrap; justify-content: space-between; gap: 0; margin-bottom: 6px }
  .game nav { order: 1; width: 100% }
  .game nav button { padding-inline: 8px }
  .game > main { display: flex; flex-direction: column; gap: 10px }
  .notebook { display: contents }
  .notebook > header { order: -3 }
  .stage { order: -2 }
  .leaf-controls, .hint { order: -1 }
  .notebook h2 { font-size: 1.35rem }
  .sky { height: min(100vw, 70dvh, 100dvh - 280px); min-height: 300px }
}

@media (max-width: 560px) {
  .overlay { inset-inline: 6px }
  .overlay.top { top: 6px }
  .overlay.bottom { bottom: 6px }
  .overlay button { flex: none; min-width: 0; min-height: 30px; height: 30px; padding-inline: 6px; font-size: 0.75rem }
  .overlay button.icon { width: 30px }
  .legend { gap: 4px; padding: 6px; font-size: 0.7rem }
  .scale span { width: 3px }
  .scene { --knob-scale: 1.6; --tag-scale: 1.5 }
  .outline { stroke-dasharray: 9 11 }
  .outline .halo { stroke-width: 9 }
  .outline .dashes { stroke-width: 5 }
  .timeline { flex-wrap: wrap; justify-content: space-between; padding: 10px 12px }
  .clock { width: auto }
  .hint button { width: 5.2rem }
  .hint button svg { display: none }
  .hours { flex-basis: 100%; order: 1 }
}

@media (prefers-reduced-motion: reduce) {
  .game * { transition: none; animation: none }
}
