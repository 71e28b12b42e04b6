@import "stet/look";

/* The page's own colors are neutral, so that they don't tint the palettes. */
@palette { color: #44403c; gray: neutral; buttons: ink }

:root {
  --font-serif: "Iowan Old Style", "Palatino Linotype", Georgia, "Liberation Serif", serif;
  --font-code: ui-monospace, Menlo, Consolas, "Liberation Mono", monospace;
  --edge: light-dark(#0002, #fff3);
}

h1, h2 { margin: 0; font-family: var(--font-serif); font-size: 1.35rem; letter-spacing: 0; }
h3 { margin: 0; font-size: 0.92rem; }

.hint { margin: 0.4rem 0; color: var(--muted-foreground); font-size: 0.8rem; }

.swatch {
  display: inline-block;
  flex: none;
  width: 1.9rem;
  height: 1.9rem;
  border-radius: 0.45rem;
  box-shadow: inset 0 0 0 1px var(--edge);
}

.dot {
  flex: none;
  width: 0.8rem;
  height: 0.8rem;
  border-radius: 50%;
  box-shadow: inset 0 0 0 1px var(--edge);
}

.mistake { color: var(--destructive); }

.pane-title {
  display: flex;
  flex-wrap: wrap;
  align-items: center;
  justify-content: space-between;
  gap: 0.5rem;
  min-height: 2rem;
  margin-bottom: 0.6rem;
}

.pane-title h2 { flex: 1; }

/* Whatever's given a color is showing a palette, which no theme or printer should repaint. */
[style*="color:"] { forced-color-adjust: none; print-color-adjust: exact; }
