.toggle { cursor: pointer; outline: none }
.target { fill: transparent }
.toggle:focus-visible .target { stroke: var(--teal); stroke-width: 3 }

@media (hover: hover) {
  .toggle:hover .target { fill: rgb(217 168 71 / 0.22) }
}

.plate, .nut, .stem, .knob, .lamp { stroke: var(--ink); stroke-width: 2.5; stroke-linejoin: round }
.plate { fill: var(--brass) }
.nut, .stem { fill: #dcd8d0 }
.hole { fill: var(--ink) }
.knob { fill: #d8402a }
.glint { fill: white; opacity: 0.6 }

.lamp { fill: #6d4a3e; transition: fill 0.12s }
.glow { fill: var(--lamp); opacity: 0; transition: opacity 0.12s }
.on .lamp { fill: var(--lamp) }
.on .glow { opacity: 0.3 }

text { fill: var(--ink); text-anchor: middle; font-weight: 700 }
.digit { font: 700 27px var(--font-heading) }
.setting { font-size: 12px; opacity: 0.7 }
