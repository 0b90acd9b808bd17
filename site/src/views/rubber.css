polyline, .crease { fill: none; stroke-linecap: round; stroke-linejoin: round }
.shadow { stroke: black; stroke-width: 32; opacity: 0.2; pointer-events: none }
.edge { stroke: var(--ink) }
.skin { stroke: var(--rubber) }
.sheen { stroke: white; stroke-width: 6; opacity: 0.35 }
.crease { stroke: var(--rubber-dark); stroke-width: 2 }
.nail { fill: #ffe3da; stroke: var(--rubber-dark); stroke-width: 2 }
