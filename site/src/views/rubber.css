.finger, .pinch { pointer-events: none }
.pinch { fill: rgb(255 255 255 / 0.25); stroke: white; stroke-width: 3; stroke-dasharray: 7 5 }

polyline, .crease { fill: none; stroke-linecap: round; stroke-linejoin: round }
.shadow { stroke: black; stroke-width: 32; opacity: 0.2 }
.edge { stroke: var(--ink) }
.skin { stroke: var(--rubber) }
.sheen { stroke: white; stroke-width: 6; opacity: 0.5 }
.crease { stroke: var(--rubber-dark); stroke-width: 2 }
.nail { fill: #ef5d60; stroke: var(--ink); stroke-width: 2 }
