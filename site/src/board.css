path { stroke-linecap: round; stroke-linejoin: round }

.grid { stroke: #a96a2b70; stroke-width: 0.022; stroke-dasharray: 0.04 0.06 }
.seams { stroke: #2b1408; stroke-width: 0.17 }
.seam-stitches { stroke: #fff3dc; stroke-width: 0.06; stroke-dasharray: 0 0.1999 }
