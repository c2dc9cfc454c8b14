.cursor { fill: none; stroke: #1560d4; stroke-width: 0.06 }
