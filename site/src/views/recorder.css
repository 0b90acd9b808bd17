svg { width: 100% }
text { fill: var(--muted-foreground); font-size: 11px; text-anchor: middle }
polyline { fill: none; stroke-width: 1.8; stroke-linejoin: round }
.rule { stroke: var(--rule) }
.goal { stroke: var(--brass); stroke-width: 7; opacity: 0.6 }
.tip-line { stroke: var(--tip) }
.root-line { stroke: var(--root) }
.mark { fill: var(--foreground) }

@media (forced-colors: active) {
  .mark { fill: CanvasText }
}
