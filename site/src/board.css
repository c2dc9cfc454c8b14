path { stroke-linecap: round; stroke-linejoin: round }

.grid { stroke: #a1622699; stroke-width: 0.026; stroke-dasharray: 0.04 0.06 }
.seams { stroke: #2b1408; stroke-width: 0.17 }
.seam-stitches { stroke: #fff3dc; stroke-width: 0.06; stroke-dasharray: 0 0.1999 }
.borders { stroke: #9a5f28; stroke-width: 0.06 }
.cut-crust { stroke: #c98a42; stroke-width: 0.16 }
.cuts { stroke: #4d2a12; stroke-width: 0.08 }
.aim { stroke: #4d2a1259; stroke-width: 0.12 }

.cut-out { fill: #fff6e0a6 }
.spoiled { fill: #5a2a1040 }

#board { cursor: crosshair; touch-action: pinch-zoom; user-select: none; -webkit-tap-highlight-color: transparent }
#board:focus:not(:focus-visible) { outline: none }

.stamp { transform-box: fill-box; transform-origin: center; animation: press 0.22s ease-out }
.misfit :global(.icing), .misfit :global(.waiting) { fill-opacity: 0.5; stroke: #d4142f; stroke-width: 0.05; stroke-dasharray: 0.1 0.11 }
.selected { fill: none; stroke: #4d2a12; stroke-width: 0.035 }
.handle { fill: #ffffff38; cursor: pointer }
.spotlight { fill: none; stroke: #1560d4; stroke-width: 0.07; animation: pulse 0.7s 4 alternate }

@keyframes pulse { to { stroke-width: 0.16 } }
@keyframes press { from { opacity: 0; scale: 1.15 } }
