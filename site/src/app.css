main {
  display: grid;
  grid-template-columns: minmax(0, 1fr) 24rem;
  gap: 0.75rem 2rem;
  align-items: start;
  max-width: 80rem;
  margin: 0 auto;
  padding: 1rem 1.5rem 3rem;
}

header { grid-column: 1 / -1; display: flex; flex-wrap: wrap; align-items: baseline; gap: 0 1rem }
h1 { font-size: 1.9rem; letter-spacing: -0.01em }
header p { color: var(--muted-foreground) }

/* The stage is narrowed on a short screen, so that the desk stays in sight. */
.stage { width: 100%; max-width: max(36rem, (100dvh - 13rem) * 1.42); justify-self: center }

.notebook, .below { display: grid; gap: 0.75rem }
.below { grid-column: 1 / -1; margin-top: 0.5rem }

@media (max-width: 60rem) {
  main { grid-template-columns: minmax(0, 1fr); padding: 0.75rem 0.5rem 2rem }
  header { justify-content: center }
  h1 { font-size: 1.5rem }
}
