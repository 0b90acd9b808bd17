.clipped, .trinket { pointer-events: none; stroke: var(--ink); stroke-width: 2.5; stroke-linejoin: round }
.wood { fill: #eec48c }
.steel { fill: #dcd8d0 }
.iron { fill: #7f9bb3 }
.plastic { fill: #ff9ec4 }
.beak { fill: #ff8a2b }
.eye { fill: var(--ink); stroke: none }
.loop, .wing { fill: none; stroke-linecap: round }
.clipped .loop { stroke: #dcd8d0 }
