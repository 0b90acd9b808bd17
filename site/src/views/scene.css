svg {
  position: relative;
  display: block;
  width: 100%;
  overflow: visible;
  touch-action: none;
  user-select: none;
  -webkit-user-select: none;
  -webkit-tap-highlight-color: transparent;
}

.handle { fill: none; stroke: transparent; stroke-width: 96; stroke-linecap: round; cursor: grab }
.handle.held { cursor: grabbing }

.drop-here { fill: none; stroke: white; stroke-width: 3; stroke-dasharray: 8 7; pointer-events: none }
.drop-here.near { fill: rgb(255 255 255 / 0.3); stroke-dasharray: none }
