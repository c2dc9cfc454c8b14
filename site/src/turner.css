.ways { display: grid; grid-template-columns: repeat(4, minmax(0, 1fr)); gap: 0.4rem }
.way { height: clamp(2.6rem, 16dvh - 3.7rem, 4.4rem); padding: 0.2rem }
.way svg { width: 100%; height: 100% }
.way.ruled-out { border-style: dashed; background: none; box-shadow: none }
.way.ruled-out svg { filter: grayscale(1); opacity: 0.55 }
.way.ruled-out .shape { stroke: var(--foreground) }
.way[aria-pressed="true"] { border-color: var(--primary-text); box-shadow: 0 0 0 2px var(--primary-text) }
.shape { fill: #efc583; stroke: #c98a42; stroke-width: 0.08 }

.actions { display: flex; flex-wrap: wrap; gap: 0.4rem }
.actions button { flex: 1; min-height: 2.5rem; padding-inline: 0.4rem }
