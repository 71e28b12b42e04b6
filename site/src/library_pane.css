.about, .empty { margin: 0.8rem 0 1rem; font-size: 0.85rem; }

.tiles {
  display: grid;
  grid-template-columns: repeat(auto-fill, minmax(10rem, 1fr));
  gap: 1.1rem 0.9rem;
  margin: 0;
  padding: 0;
  list-style: none;
}

.tiles li { margin: 0; }

.tile {
  display: grid;
  grid-template-columns: 100%;
  gap: 0.45rem;
  width: 100%;
  padding: 0;
  background: none;
  text-align: start;
}

.picture {
  display: flex;
  flex-direction: column;
  min-height: 4rem;
  overflow: hidden;
  border-radius: 0.6rem;
  box-shadow: 0 0 0 1px var(--edge);
  transition: box-shadow 0.15s;
}

.tile:hover .picture { box-shadow: 0 0 0 1px var(--edge), 0 4px 14px #0003; }

.tile[aria-pressed="true"] .picture {
  box-shadow: 0 0 0 2px var(--background), 0 0 0 4px var(--foreground);
}

.caption {
  display: flex;
  flex-wrap: wrap;
  align-items: baseline;
  justify-content: space-between;
  gap: 0 0.4rem;
  font-size: 0.82rem;
}

.caption small, .borrows, .swapped { color: var(--muted-foreground); font-size: 0.72rem; }
.borrows, .swapped { display: flex; align-items: center; gap: 0.25rem; width: 100%; }

@media (width < 26rem) {
  header :global(svg) { display: none; }
}

/* The look gives a pressed button the ink for a highlight, but a tile has no fill. */
@media (forced-colors: active) {
  .tile[aria-pressed="true"] { color: CanvasText; }
}
