ol, ul { display: grid; margin: 0; padding: 0; list-style: none }

.bars, .no-swings { height: 66px }
.no-swings { display: grid; place-items: center }
.bars { gap: 4px }
.bars li { display: grid; align-content: end; margin: 0; text-align: center; font-size: 11px; line-height: 14px }
.bar { border-radius: 3px 3px 0 0 }
.bar, .key { background: var(--tip) }
.hit .bar, .key.hit { background: var(--root) }
.dots { font-size: 8px }

.key { display: inline-block; width: 0.6rem; height: 0.6rem; margin: 0 0.3rem 0 0.8rem; border-radius: 2px }
.key:first-child { margin-left: 0 }
.key.dot { width: 5px; height: 5px; border-radius: 50%; background: var(--foreground); vertical-align: middle }

.mischief { grid-template-columns: repeat(auto-fill, minmax(17rem, 1fr)); gap: 0.5rem 1rem }
.mischief li { display: flex; align-items: center; gap: 0.5rem; margin: 0 }
.done { color: var(--root); font-weight: 600 }
