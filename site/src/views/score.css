.bars, .mischief { display: grid; margin: 0; padding: 0; list-style: none }

.bars, .no-swings { height: 66px }
.no-swings { display: grid; place-items: center }
.bars { gap: 4px }
.bars li { display: grid; align-content: end; margin: 0; text-align: center; font-size: 11px; line-height: 14px }
.bar { border-radius: 3px 3px 0 0 }
.bar { background: var(--tip) }
.hit .bar { background: var(--root) }
.dots { font-size: 8px }
.yours { border-radius: 3px; background: color-mix(in srgb, var(--yours) 14%, transparent) }
.you { border-radius: 0 0 3px 3px; background: var(--yours); color: var(--paper); font-size: 9px; font-weight: 700 }

.mischief { grid-template-columns: repeat(auto-fill, minmax(min(17rem, 100%), 1fr)); gap: 0.5rem 1rem }
.mischief li { display: flex; align-items: center; gap: 0.5rem; margin: 0 }
.done { color: var(--root); font-weight: 600 }

@media (forced-colors: active) {
  .bar { forced-color-adjust: none }
}
