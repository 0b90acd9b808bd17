svg {
  position: relative;
  display: block;
  width: 100%;
  overflow: visible;
  touch-action: none;
  user-select: none;
  -webkit-user-select: none;
  -webkit-tap-highlight-color: transparent;
}

.handle { fill: none; stroke: transparent; stroke-width: 96; stroke-linecap: round; cursor: grab }
.handle.held { cursor: grabbing }
