.tray { display: grid; flex: 1 1 24rem; grid-template-columns: repeat(3, 1fr); gap: 0.4rem }

button {
  display: flex;
  align-items: center;
  justify-content: center;
  gap: 0.3rem;
  padding: 0.5rem 0.4rem;
  border: 2px solid transparent;
  border-radius: var(--radius);
  background: var(--mat);
  cursor: grab;
  touch-action: none;
  user-select: none;
}

button:hover { background: var(--paper) }
button[aria-pressed="true"] { border: 2px dashed currentColor; background: none }
button[aria-pressed="true"] svg { opacity: 0.25 }

svg { display: var(--tray-pictures, block); flex: none; width: 3.2rem; height: 3.4rem }
span { display: grid; text-align: start; white-space: nowrap }
small { color: inherit }

@media (max-width: 72rem) {
  button { flex-direction: column; padding-inline: 0 }
  span { text-align: center; white-space: normal }
}

/* On a laptop's short screen, the weights share one row with the buttons (see desk.css). */
@media (width > 60rem) and (30rem < height < 50rem) {
  button { flex-direction: column; gap: 0; padding: 0.2rem 0; font-size: 0.875rem }
  svg { height: 2.25rem }
  span { text-align: center; line-height: 1.2 }
}

/* On a phone that's held sideways, the desk has to share the height with the speech. */
@media (min-width: 35rem) and (max-height: 30rem) {
  button { flex-direction: column; gap: 0; padding: 0.2rem 0; font-size: 0.875rem }
  svg { height: min(3.4rem, 30dvh - 3.25rem) }
  span { text-align: center; line-height: 1.2 }
}

/* Stet's look gives a pressed button the words to go on a highlight, and this one has none. */
@media (forced-colors: active) {
  button[aria-pressed="true"] { color: CanvasText }
}
