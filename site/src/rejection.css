.colors {
  display: grid;
  grid-template-columns: repeat(auto-fit, minmax(3.5rem, 1fr));
  gap: 0.5rem;
  font: 0.75rem var(--font-code);
  text-align: center;
}

.colors .swatch { display: block; width: auto; height: 10rem; margin-bottom: 0.4rem; }
.reason { padding: 1.25rem; border-radius: 0.7rem; background: var(--muted); }
.reason :is(p, ul) { margin: 0.6rem 0 0; overflow-wrap: anywhere; }
