@import "stet/look";

@palette { color: #1f6b66; gray: warm }

:root {
  --font-heading: "Iowan Old Style", "Palatino Linotype", Palatino, Georgia, serif;
  --radius: 10px;

  --wall: light-dark(#f4e9d4, #221d1a);
  --paper: light-dark(#fffbf1, #2e2824);
  --rule: light-dark(#e3d5b8, #483f37);
  --desk: light-dark(#d9b583, #4a3626);
  --mat: light-dark(#eedcc0, #5f4a39);
  --ink: #33211a;
  --cream: #f7ecd0;
  --brass: #d9a847;
  --teal: #17474a;
  --rubber: #ffd43b;
  --rubber-dark: #a86a00;
  --lamp: #ff5a36;

  /* The charts' colors. */
  --tip: light-dark(#d1492f, #ff9580);
  --root: light-dark(#1f6b66, #6fd0c6);
  --yours: light-dark(#6b3fb5, #c6a8ff);
}

html, body { background: var(--wall) }

/* A sheet from the machine's notebook. */
.sheet {
  display: grid;
  gap: 0.45rem;
  padding: 0.7rem 1rem 0.8rem;
  border: 1px solid var(--rule);
  border-radius: var(--radius);
  background: var(--paper);
}

.sheet > header { display: flex; flex-wrap: wrap; align-items: baseline; justify-content: space-between; gap: 0 0.75rem }
.sheet h2 { font-size: 1.1rem }
.sheet > header p, .note { color: var(--muted-foreground); font-size: 0.8rem }

.legend { display: flex; flex-wrap: wrap; gap: 0 0.8rem; margin: 0; padding: 0; list-style: none }
.legend li { margin: 0; color: var(--muted-foreground); font-size: 0.8rem }
.legend li::before { content: ""; display: inline-block; width: 0.6rem; height: 0.6rem; margin-right: 0.3rem; border-radius: 2px; background: var(--color) }
.legend .dot::before { width: 6px; height: 6px; border-radius: 50%; background: var(--foreground); vertical-align: middle }

/* Forced colors would drop a mark's background, though they leave its chart alone. */
@media (forced-colors: active) {
  .legend li::before { forced-color-adjust: none }
  .legend .dot::before { background: CanvasText }
}
