.scoreboard { grid-template-columns: minmax(0, 1fr) auto; gap: 0.4rem 0; padding-block: 0.55rem }

.owners { grid-column: 1 / -1; display: grid; grid-template-columns: repeat(6, 1fr); gap: 3px; margin: 0; padding: 0; list-style: none }
.owners li { margin: 0; border-radius: 6px; background: var(--wall); font-size: 0.8rem; line-height: 1.5rem; text-align: center; white-space: nowrap }
.owners .yours { background: var(--yours); color: var(--paper) }
.owners .its { background: var(--root); color: var(--paper) }

.news { font-size: 0.85rem; line-height: 1.25 }
.news p { margin: 0 }
.headline { font: 700 1.05rem / 1.25 var(--font-heading) }

/* It keeps its height, so that Push doesn't move between two presses. */
.timing:has(p) { display: grid; align-content: center; min-height: 2.75rem }
.verdict { color: var(--yours); font-size: 1rem; font-weight: 700 }
.hint { font-style: italic }

.push {
  display: grid;
  place-items: center;
  align-self: start;
  width: 6.5rem;
  height: 6rem;
  margin-left: 0.5rem;
  border: 3px solid var(--rule);
  border-radius: 16px;
  background: var(--wall);
  color: var(--muted-foreground);
  font: 700 1.5rem var(--font-heading);
  touch-action: none;
  user-select: none;
  -webkit-user-select: none;
  transition: none;
}

.push.ready { border-color: var(--ink); background: var(--yours); color: var(--paper); box-shadow: inset 0 -6px 0 rgb(0 0 0 / 0.25) }
.push.ready:active { box-shadow: inset 0 4px 0 rgb(0 0 0 / 0.25) }

/* On a phone that's held sideways, it stands beside the box (see app.css). */
@media (min-width: 35rem) and (max-height: 30rem) {
  .scoreboard { padding: 0.4rem 0.5rem }
}

@media (forced-colors: active) {
  .push.ready { forced-color-adjust: none; border-color: CanvasText; background: Highlight; color: HighlightText }
}
