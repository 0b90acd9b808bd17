.desk {
  display: flex;
  flex-wrap: wrap;
  align-items: center;
  justify-content: space-between;
  gap: 0.75rem 1rem;
  margin-top: -10px;
  padding: 1.25rem 1rem 0.9rem;
  border-radius: 14px;
  background: var(--desk);
  box-shadow: inset 0 -6px 0 rgb(0 0 0 / 0.14);
}

.tools { display: grid; grid-template-columns: auto auto; gap: 0.4rem }
.tools :global(button) { background: var(--paper); justify-content: start }
.tools :global(button[aria-pressed="true"]) { background: var(--teal); color: white }

@media (max-width: 72rem) {
  .tools { flex: 1 1 100%; grid-template-columns: repeat(auto-fit, minmax(max(7.8rem, 8.75em), 1fr)) }
}

/* A laptop's short screen narrows the stage, and has no room for a second row. */
@media (width > 60rem) and (30rem < height < 50rem) {
  .desk { flex-wrap: nowrap; gap: 0.5rem; padding-inline: 0.6rem }
  .tools { flex: none; grid-template-columns: auto auto }
}

@media (max-width: 23rem) {
  .desk { padding-inline: 0.4rem }
  .desk :global(button) { font-size: 0.875rem }
}

/* On a phone that's held sideways, it stands beside the box (see app.css). */
@media (min-width: 35rem) and (max-height: 30rem) {
  .desk { grid-area: desk; gap: 0.4rem; margin: 0; padding: 0.4rem 0.4rem 0.7rem }
  .tools { flex: 1 1 100%; grid-template-columns: 1fr 1fr }
}
