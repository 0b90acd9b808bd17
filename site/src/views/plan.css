.figures { display: grid; grid-template-columns: repeat(3, 1fr); gap: 0.5rem; margin: 0 }
dt { color: var(--muted-foreground); font-size: 0.8rem; font-weight: 400 }
dd { margin: 0; font-size: 1.35rem; font-weight: 700; font-variant-numeric: tabular-nums; line-height: 1.2 }
.calm { color: var(--root) }
.shaky { color: var(--tip) }

svg { width: 100% }
text { fill: var(--muted-foreground); font-size: 11px; text-anchor: middle }
.share { fill: var(--root); font-weight: 700 }
.moment { stroke: var(--root); stroke-dasharray: 2 3 }
polyline { fill: none; stroke-linejoin: round }
.each { stroke: var(--root); stroke-width: 1.3; opacity: 0.6 }
.sum { stroke: var(--tip); stroke-width: 2.6 }

.your-swing { --root: var(--yours) }
