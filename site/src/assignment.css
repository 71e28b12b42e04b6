.about { display: flex; align-items: center; justify-content: space-between; gap: 0.5rem; }

ul {
  display: grid;
  grid-template-columns: 1fr auto auto;
  gap: 0 0.75rem;
  margin: 0;
  padding: 0;
  list-style: none;
}

li {
  display: grid;
  grid-column: 1 / -1;
  grid-template-columns: subgrid;
  align-items: center;
  margin: 0;
  padding: 0.4rem 0;
  border-top: 1px solid var(--border);
}

.name { font-weight: 600; overflow-wrap: anywhere; }
.hex { color: var(--muted-foreground); font: 0.8rem var(--font-code); }

.choices { display: flex; flex-wrap: wrap; align-items: center; gap: 0.45rem; max-width: 52vw; }
.choices small { display: flex; align-items: center; gap: 0.25rem; color: var(--muted-foreground); }
.swatch { width: 1.55rem; height: 1.55rem; min-width: 0; min-height: 0; padding: 0; opacity: 1; }
.swatch.round { border-radius: 50%; }

.swatch[aria-pressed="true"] {
  box-shadow: inset 0 0 0 1px var(--edge), 0 0 0 1.5px var(--background), 0 0 0 3.5px var(--foreground);
}

/* A stroke of black beside white shows on any color. */
.swatch[aria-disabled="true"] {
  background-image: linear-gradient(135deg, #0000 45%, #000 45% 50%, #fff 50% 55%, #0000 55%);
  cursor: not-allowed;
  scale: 0.7;
}
