@import "stet/look";

@palette { color: #1f6b66; gray: warm }

:root {
  --font-heading: "Iowan Old Style", "Palatino Linotype", Palatino, Georgia, serif;
  --radius: 10px;

  --wall: light-dark(#f4e9d4, #221d1a);
  --paper: light-dark(#fffbf1, #2e2824);
  --rule: light-dark(#e3d5b8, #483f37);
  --desk: light-dark(#d9b583, #4a3626);
  --ink: #33211a;
  --cream: #f7ecd0;
  --brass: #d9a847;
  --teal: #17474a;
  --rubber: #ffd43b;
  --rubber-dark: #a86a00;
  --lamp: #ff5a36;

  /* The charts' colors. */
  --tip: light-dark(#d1492f, #ff9580);
  --root: light-dark(#1f6b66, #6fd0c6);
}

html, body { background: var(--wall) }
