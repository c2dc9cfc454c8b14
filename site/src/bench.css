.pad { position: relative; width: min(100%, max(13rem, 60dvh - 11rem)); aspect-ratio: 1; margin-inline: auto }
.pad > * { position: absolute; inset: 0; width: 100%; height: 100% }
.pad > svg { z-index: 1; overflow: visible; pointer-events: none }

.cells { display: grid; grid-auto-rows: 1fr }
.cells button {
  width: auto;
  min-width: 0;
  height: auto;
  min-height: 0;
  margin: 1.5px;
  padding: 0;
  border-radius: 18%;
  background: light-dark(#f2e8d5, #3d3129);
  cursor: pointer;
}
.cells button:hover { background: light-dark(#e9d3a9, #5a4636) }
.cells button:focus-visible { z-index: 2; background: none }

.filling { fill: #efc583 }
.steel { stroke: #66767e; stroke-width: 0.15 }
.steel-shadow { fill: none; stroke: #00000030; stroke-width: 0.2 }
.steel-shine { fill: none; stroke: #e6eef1; stroke-width: 0.05 }

.brushes { display: flex; flex-wrap: wrap; width: 100% }
.brushes button { flex: 1; gap: 0.3rem; padding-inline: 0.3rem; white-space: nowrap }
.brushes svg { width: 1.15rem; height: 1.15rem }
