.pair {
  gap: 0.3rem;
  max-width: 100%;
  height: auto;
  min-height: 1.5rem;
  padding: 0 0.5rem;
  border: 1px dashed var(--edge);
  border-radius: 1rem;
  background: none;
  box-shadow: none;
  color: var(--muted-foreground);
  font-size: 0.75rem;
  font-weight: 400;
  white-space: normal;
  overflow-wrap: anywhere;
}

.pair.marked { border-style: solid; background: var(--secondary); color: var(--foreground); }
.pair strong { flex: none; }
.pair:hover { border-color: var(--foreground); }
.pair :global(svg) { width: 0.7rem; height: 0.7rem; }

.targets { display: grid; gap: 0.15rem; }
.targets h3 { overflow-wrap: anywhere; }
.targets .ghost { justify-content: start; font-weight: 400; }
.targets strong { width: 2.4rem; text-align: start; }
form { display: grid; grid-template-columns: 1fr auto; gap: 0.4rem; margin: 0.4rem 0; }
