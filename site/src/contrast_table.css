.specimen {
  display: inline-grid;
  place-items: center;
  width: 2.2rem;
  height: 1.4rem;
  margin-inline-end: 0.6rem;
  border-radius: 0.3rem;
  box-shadow: 0 0 0 1px var(--edge);
  vertical-align: middle;
}

.specimen::before {
  content: "";
  width: 1.2rem;
  height: 0.45rem;
  border-radius: 1rem;
  background: currentColor;
}
