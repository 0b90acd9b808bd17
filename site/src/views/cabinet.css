.outlined, .dial, .steel, .plate, .screw { stroke: var(--ink); stroke-width: 3; stroke-linejoin: round }
.dial { fill: var(--cream) }
.lid { fill: #b06c3c }
.foot { fill: var(--ink) }
.steel { fill: #b4c0c2 }
.plate { fill: var(--brass) }
.brass-rim { stroke: var(--brass); stroke-width: 7 }
.screw { fill: #ecd08f; stroke-width: 2 }
.slot { stroke: var(--ink); stroke-width: 2.5; stroke-linecap: round }
.graduation { stroke: var(--cream); stroke-width: 2; opacity: 0.4 }
.ring { fill: none; stroke: var(--cream); stroke-width: 1.5; opacity: 0.1 }
.grain { fill: none; stroke: var(--ink); stroke-width: 2; opacity: 0.13 }
.turret { pointer-events: none }

text { text-anchor: middle; font-weight: 700 }
.engraved { fill: var(--ink); font-size: 16px; letter-spacing: 0.1em }
.window { fill: var(--ink) }
.window.next { fill: #b32d12 }
.numeral { fill: #ffe9b8; font-size: 28px }
