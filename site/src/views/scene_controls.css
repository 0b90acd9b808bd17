.handle { fill: none; stroke: transparent; stroke-width: 96; stroke-linecap: round; cursor: grab }
.handle.held { cursor: grabbing }
