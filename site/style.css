@import "stet/look";

/* The page's own colors are neutral, so that they don't tint the palettes. */
@palette { color: #44403c; gray: neutral; buttons: ink }

:root {
  --font-serif: "Iowan Old Style", "Palatino Linotype", Georgia, "Liberation Serif", serif;
  --edge: light-dark(#0002, #fff3);
}

h1, h2 { margin: 0; font-family: var(--font-serif); font-size: 1.35rem; letter-spacing: 0; }
h3 { margin: 0; font-size: 0.92rem; }
