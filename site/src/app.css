main {
  display: grid;
  grid-template-columns: minmax(0, 1fr) 24rem;
  gap: 0.75rem 2rem;
  align-items: start;
  max-width: 80rem;
  margin: 0 auto;
  padding: 1rem 1.5rem 3rem;
}

header { position: relative; grid-column: 1 / -1; display: flex; flex-wrap: wrap; align-items: baseline; gap: 0 1rem; padding-right: 2.75rem }
header button { position: absolute; top: 0; right: 0 }
h1 { font-size: 1.9rem; letter-spacing: -0.01em }
header p { color: var(--muted-foreground) }

/* The stage is narrowed on a short screen, so that the desk stays in sight. */
.stage { width: 100%; max-width: max(36rem, (100dvh - 13rem) * 1.42); justify-self: center }

.machine { position: relative; container-type: inline-size }

/* Duel is in the corner above the arch, where it stays put when the scoreboard opens. */
.box { position: relative; container-type: inline-size }
.box :global(#duel) { position: absolute; top: 0; right: 0; background: var(--paper); border: 2px solid var(--yours); color: var(--yours); font-weight: 700 }
.box :global(#duel[aria-pressed="true"]) { background: var(--yours); color: var(--paper) }

@container (max-width: 30rem) {
  .box :global(#duel) { gap: 0.25rem; padding-inline: 0.4rem }
}

@container (max-width: 22rem) {
  .box :global(#duel) { min-height: 1.75rem; padding: 0 0.3rem; font-size: 0.8rem }
  .box :global(#duel svg) { display: none }
}

/* The bubble lies on the front of the box, and scales with it. */
.speech {
  position: absolute;
  inset: 80.4% 4.5% 5% 63.5%;
  display: grid;
  place-items: center;
  padding: 0 1.6cqw;
  border: 3px solid var(--ink);
  border-radius: 2cqw;
  background: #fffaf0;
  color: var(--ink);
  font: italic 600 2.2cqw / 1.15 var(--font-heading);
  text-align: center;
  text-wrap: balance;
}

.speech::before {
  content: "";
  position: absolute;
  bottom: 22%;
  left: -10px;
  width: 16px;
  height: 16px;
  border: solid var(--ink);
  border-width: 0 0 3px 3px;
  background: inherit;
  rotate: 45deg;
}

/* On a phone that would be too small to read, so it hangs below the face. */
@media (max-width: 40rem) {
  .speech { position: relative; inset: auto; height: 3.6rem; margin: 0.25rem 0.5rem 0; border-radius: 12px; font-size: 1.05rem }
  .speech::before { inset: -10px auto auto calc(50% - 8px); rotate: 135deg }

  /* In a duel, the weights' pictures make room for the scoreboard. */
  .has-duel { --tray-pictures: none }
}

.sheets, .notebook, .below { display: grid; gap: 0.75rem }
.small-print { display: flex; flex-wrap: wrap; gap: 0.75rem }
.small-print > :global(*) { flex: 1 1 24rem }
.below { grid-column: 1 / -1; margin-top: 0.5rem }

@media (max-width: 60rem) {
  main { grid-template-columns: minmax(0, 1fr); padding: 0.75rem 0.5rem 2rem }
  header { padding-left: 0.5rem }
  h1 { font-size: 1.5rem }
}

/* On a phone that's held sideways, the speech and the desk go beside the box. The box is as wide as
   the height under the heading allows, and the sheets follow below the screen. */
@media (min-width: 35rem) and (max-height: 30rem) {
  main {
    grid-template:
      "header speech" 3rem
      "box    speech" 1fr
      "box    board" auto
      "box    desk" auto
      / minmax(0, calc((100dvh - 3.75rem) * 1.42)) minmax(19rem, 1fr);
    gap: 0 0.75rem;
    max-width: 64rem;
    padding: 0.4rem 0.5rem 2rem;
  }

  header { grid-area: header; gap: 0 0.75rem }
  h1 { font-size: 1.2rem }
  header p { font-size: 0.8rem }

  .stage, .machine, .sheets { display: contents }
  .box { grid-area: box; display: grid; align-self: stretch; align-content: end }

  .speech {
    grid-area: speech;
    position: relative;
    inset: auto;
    align-self: stretch;
    height: auto;
    min-height: 4rem;
    margin: 0 0 0.3rem;
    padding: 0 0.6rem;
    border-radius: 12px;
    font-size: max(1rem, 5dvh);
  }

  .speech::before { inset: auto auto 22% -10px; rotate: 45deg }
  .board, .notebook, .below { grid-column: 1 / -1; margin-top: 0.75rem }

  /* In a duel, the speech and the weights' pictures make room for the scoreboard. */
  .has-duel { --tray-pictures: none }
  .has-duel .board { grid-area: board; margin: 0 0 0.3rem }
  .has-duel .speech { min-height: 2.5rem; font-size: 0.95rem }
  .has-duel .box { align-content: start }
}
