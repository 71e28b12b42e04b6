.strip { display: flex; flex: 1; min-height: 1.25rem; }
.strip span { flex: 1; }

.thumbnail {
  display: flex;
  gap: 0.25rem;
  height: 6.25rem;
  padding: 0.65rem;
  font-size: 0.68rem;
  line-height: 1.2;
}

.sketch {
  display: flex;
  flex: 1;
  flex-direction: column;
  align-items: start;
  justify-content: center;
  gap: 0.3rem;
  white-space: nowrap;
}

.inset { flex: 0 0 33%; padding: 0.5rem; border-radius: 0.4rem; }
.inset :global(svg) { width: 1.1rem; height: 1.1rem; }
.title { font: 700 1.1rem/1 var(--font-serif); }

.pill {
  min-width: 2.8rem;
  min-height: 1.2rem;
  margin-top: 0.15rem;
  padding: 0.2rem 0.6rem;
  border-radius: 1rem;
  font-weight: 600;
}

:global(dialog) .strip { min-height: 3rem; box-shadow: 0 0 0 1px var(--edge); }
