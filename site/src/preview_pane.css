header { display: flex; flex-wrap: wrap; align-items: center; gap: 0.75rem; min-height: 2rem; }

.rescue {
  display: flex;
  align-items: center;
  gap: 1rem;
  padding: 0.75rem 1rem;
  border-radius: 0.7rem;
  background: var(--muted);
}

.rescue p { display: grid; margin: 0; }
.rescue .hint { margin: 0; }
.change { display: flex; align-items: center; gap: 0.3rem; }
.details { margin-top: -0.6rem; }
.waiting { display: flex; align-items: center; justify-content: space-between; gap: 0.5rem; }

.borrowers { display: flex; flex-wrap: wrap; gap: 0.2rem 0.75rem; margin: 0; font-size: 0.85rem; }
.borrowers strong { display: flex; align-items: center; gap: 0.3rem; overflow-wrap: anywhere; }

/* code_view tints whatever starts with a digit, so only some codes would stand out. */
.details :global(.code-line span:not(.color-comment)) { color: inherit; }

/* A small phone has room for the switch and Copy, but not for the file's name beside them. */
@media (width < 23rem) {
  .details :global(.viewer-title) { display: none; }
  .segmented { margin-inline-end: auto; }
}
