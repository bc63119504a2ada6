@import "stet/look";

@palette { color: #3f7d34; gray: warm }

:root {
  --font-heading: "Iowan Old Style", "Palatino Linotype", Palatino, Georgia, "Liberation Serif", serif;
  --radius: 10px;
  --paper: light-dark(#faf6ea, #191c16);
  --sunlight: #f2b01e;
}

body { background: var(--paper) }

/* The frame: a bar of plots, then the garden beside the notebook. */

.game {
  display: grid;
  grid-template: auto minmax(0, 1fr) / minmax(0, 1fr);
  gap: 10px;
  height: 100dvh;
  min-height: 600px;
  max-width: 1700px;
  margin: auto;
  padding: 10px 16px 16px;
}

.game > header { display: flex; align-items: center; gap: 4px 20px }
.game h1 { display: flex; align-items: center; gap: 8px; margin: 0; font-size: 1.45rem; white-space: nowrap }
.game h1 svg { color: var(--primary-text) }

.game nav { display: flex; gap: 2px; margin-left: auto; padding: 3px; overflow-x: auto }
.game nav button { flex: none; padding: 4px 9px; border-radius: 8px; font-size: 0.82rem; text-align: center }
.game nav button:hover { background: var(--accent) }
.game nav button[aria-current="true"] { background: var(--primary); color: var(--primary-foreground) }

.game > main { display: grid; grid-template: minmax(0, 1fr) / minmax(0, 1fr) 400px; gap: 18px }

.stage {
  display: grid;
  grid-template: minmax(0, 1fr) / minmax(0, 1fr);
  overflow: hidden;
  border: 1px solid var(--border);
  border-radius: 16px;
  background: var(--card);
}

.notebook { display: flex; flex-direction: column; gap: 12px; padding: 0 4px; overflow-y: auto }
.notebook > * { flex: none }
.notebook h2 { margin: 0; font-size: 1.6rem }
.notebook h2 small { margin-left: 10px; color: var(--muted-foreground); font: italic 1rem var(--font-heading) }
.notebook hgroup p { margin: 2px 0 0; color: var(--muted-foreground) }

/* The garden keeps its daylight colors in dark mode. */

.sky { position: relative; background: linear-gradient(#8fcbee, #eaf6f2) }
.scene { position: absolute; inset: 0; width: 100%; height: 100%; user-select: none }
.scene path { stroke-linecap: round; stroke-linejoin: round }
.scene text { text-anchor: middle; dominant-baseline: central }

.earth { fill: #7b5636 }
.lawn { fill: #b9cf86 }
.soil { fill: #c9a273; stroke: #b48c5e; stroke-width: 3 }
.pebbles { stroke: #ad8558; stroke-width: 3.5 }
.tufts { fill: none; stroke: #8fae5d; stroke-width: 2 }
.compass { fill: #6d4b2b; font: bold 20px var(--font-heading) }

.stem { stroke: #6f9f3f }
.bud path { fill: #7db548; stroke: #3c6b2a; stroke-width: 0.7 }
.bud circle { fill: #f2c230; stroke: #3c6b2a; stroke-width: 0.7 }
.stalk { stroke: #6f9f3f; stroke-width: 4.5 }
.blade { stroke: #1f4423; stroke-width: 1.2 }
.fold { fill: #0b2a10; opacity: 0.08 }
.veins { fill: none; stroke: #f5ffd6; stroke-width: 1.2; opacity: 0.45 }
