.app { display: flex; flex-direction: column; height: 100dvh; }

.masthead {
  display: flex;
  align-items: center;
  gap: 0.75rem;
  padding: 0.6rem 1.25rem;
  border-bottom: 1px solid var(--border);
}

.masthead hgroup {
  display: flex;
  flex: 1;
  flex-flow: row wrap;
  align-items: baseline;
  gap: 0 1rem;
  margin: 0;
}

.masthead p { margin: 0; color: var(--muted-foreground); font-size: 0.85rem; }

.alert { margin: 0.6rem 1.25rem; }

.logo {
  display: grid;
  flex: none;
  place-items: center;
  width: 2.1rem;
  height: 2.1rem;
  border-radius: 0.55rem;
  background: linear-gradient(90deg, #12293b 50%, #a83508 50%);
  color: #fff6df;
  font: 700 1.05rem var(--font-serif);
}

main {
  display: grid;
  grid-template-columns: 21rem minmax(0, 1fr) minmax(0, 1.45fr);
  flex: 1;
  min-height: 0;
}

main > section { position: relative; overflow-y: auto; padding: 1.25rem; }

.preview-pane {
  display: grid;
  grid-template-columns: 100%;
  grid-auto-rows: max-content;
  gap: 1rem;
  border-inline-start: 1px solid var(--border);
}

.brief-pane { border-inline-end: 1px solid var(--border); background: var(--sidebar); }

nav { display: none; padding: 0.4rem; border-top: 1px solid var(--border); }
nav button { flex: 1; }

/* A tablet has the library on one side, and the brief or the preview on the other. */
@media (width < 72rem) {
  main { grid-template-columns: repeat(2, minmax(0, 1fr)); }
  nav { display: flex; }
  .showing-brief .preview-pane, main:not(.showing-brief) .brief-pane { display: none; }
}

@media (width < 46rem) {
  main { grid-template-columns: 100%; }
  main > section { padding: 1rem; }
  .brief-pane, .preview-pane { border: 0; }
  .showing-library .preview-pane, main:not(.showing-library) .library-pane { display: none; }
  .masthead { gap: 0.25rem; padding-inline: 1rem 0.5rem; }
  .masthead h1 { font-size: 1.1rem; }
  .masthead p { font-size: 0.75rem; line-height: 1.3; }
  .logo { display: none; }
}
