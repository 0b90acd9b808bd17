svg {
  position: relative;
  display: block;
  width: 100%;
  overflow: visible;
  touch-action: none;
  user-select: none;
  -webkit-user-select: none;
  -webkit-tap-highlight-color: transparent;
}

.drop-here { fill: none; stroke: white; stroke-width: 3; stroke-dasharray: 8 7; pointer-events: none }
.drop-here.near { fill: rgb(255 255 255 / 0.3); stroke-dasharray: none }

.invitation { fill: var(--cream); font: italic 24px var(--font-heading); text-anchor: middle }
.invitation .large { font-size: 37px; font-weight: 700 }
.invitation path { fill: none; stroke: var(--cream); stroke-width: 3.5; stroke-linecap: round; stroke-linejoin: round }
