header { display: flex; align-items: center; justify-content: space-between; margin-top: 1rem; }
ul { margin: 0.5rem 0 0; padding: 0; outline: none; list-style: none; }
li { margin: 0; padding: 0.25rem 0; border-top: 1px solid var(--border); }

.title { display: flex; align-items: center; gap: 0.15rem; }
.kind { display: flex; color: var(--muted-foreground); }

.role-name {
  flex: 1;
  width: 0;
  height: 1.9rem;
  min-height: 0;
  padding: 0 0.35rem;
  background: none;
  box-shadow: none;
  font-weight: 600;
  text-overflow: ellipsis;
}

.role-name:not(:hover, :focus) { border-color: transparent; }

.remove { color: var(--muted-foreground); }
.remove:disabled { visibility: hidden; }

.pairs {
  display: flex;
  flex-wrap: wrap;
  align-items: center;
  gap: 0.3rem;
  margin: 0.1rem 0 0.35rem 1.55rem;
  color: var(--muted-foreground);
  font-size: 0.75rem;
}
