path { stroke-linecap: round; stroke-linejoin: round }

.dough-shadow { fill: #0000002b; stroke: #00000014; stroke-width: 0.12 }
.dough-side { fill: #a2642a }
.dough-crust { fill: #d6974b }
.dough-top { fill: #efc583; stroke: #e5b169; stroke-width: 0.09 }
.dough-specks { stroke: #c88c4566; stroke-width: 0.04 }

.topping-shadow { fill: #4a240a3d }
.chocolate-body { fill: #45240f }
.chocolate-shine { fill: none; stroke: #7d4f30; stroke-width: 0.04 }
.cherry-body { fill: #d81e3b; stroke: #9c0f27; stroke-width: 0.025 }
.cherry-shine { fill: none; stroke: #ffd5da; stroke-width: 0.045 }
.cherry-stem { fill: none; stroke: #4c7a2a; stroke-width: 0.045 }
.cross { stroke: #9b7655; stroke-width: 0.08 }

.threads { stroke-width: 0.1 }
.icing { stroke: #ffffff8c; stroke-width: 0.03 }
.waiting { fill-opacity: 0.6; stroke: #fff; stroke-width: 0.07; stroke-dasharray: 0 0.13 }
.question { fill: #fff8ec; font-size: 21px; font-weight: 800; text-anchor: middle }
.pointer { fill: #fff8ec; stroke: #fff8ec; stroke-width: 0.03 }
.biscuit { fill: #efc583; stroke: #cf8f44; stroke-width: 0.05 }
.sprinkles { stroke: #ffffffd9; stroke-width: 0.07 }
