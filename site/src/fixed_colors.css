header { display: flex; align-items: center; gap: 0.4rem; margin-top: 1rem; }
h3 { flex: 1; }

form { display: grid; grid-template-columns: 1fr auto; gap: 0.4rem; margin-top: 0.5rem; }
.hex-code { width: 100%; min-width: 0; font-family: var(--font-code); }

ul {
  display: grid;
  grid-template-columns: repeat(auto-fill, minmax(8.5rem, 1fr));
  gap: 0.3rem 0.5rem;
  margin: 0.5rem 0 0;
  padding: 0;
  list-style: none;
}

li { display: flex; align-items: center; gap: 0.15rem; margin: 0; }
li .swatch { width: 1.4rem; height: 1.4rem; border-radius: 50%; }
li input { height: 1.9rem; min-height: 0; padding: 0 0.3rem; background: none; box-shadow: none; }
li input:not(:hover, :focus) { border-color: transparent; }
li button { flex: none; color: var(--muted-foreground); }
