.sample {
  container-type: inline-size;
  overflow: hidden;
  border-radius: 0.8rem;
  box-shadow: 0 0 0 1px var(--edge), 0 10px 30px -14px #0005;
  font-size: 0.9rem;
  line-height: 1.45;
  cursor: default;
}

.background { display: grid; gap: 1.25rem; padding: clamp(1rem, 5cqi, 2.5rem); }
.top { display: grid; grid-template-columns: 3fr 2fr; align-items: center; gap: 1.25rem; }
.panels { display: grid; grid-template-columns: 1fr 1fr; gap: 0.9rem; }

.contents { display: grid; justify-items: start; gap: 0.5rem; }
.line { display: flex; flex-wrap: wrap; align-items: center; gap: 0.4rem; }
.line:empty { display: none; }
.actions { gap: 0.5rem 1rem; margin-top: 0.3rem; }

.as-card {
  padding: 1rem;
  border-radius: 0.7rem;
  background-color: currentColor;
  font-size: 0.82rem;
}

.as-heading { font: 700 1.25rem/1.05 var(--font-serif); }

.at-hero > .line > .as-heading {
  width: 100%;
  font-size: clamp(1.8rem, 7cqi, 3.2rem);
  letter-spacing: -0.015em;
}

.as-link { font-weight: 600; text-decoration: underline; text-underline-offset: 0.2em; }
.as-icon :global(svg) { display: block; width: 1.6em; height: 1.6em; }

.as-button {
  display: flex;
  flex-wrap: wrap;
  align-items: center;
  justify-content: center;
  gap: 0.4em;
  min-width: 4.5em;
  min-height: 2.4em;
  padding: 0.3em 1.2em;
  border-radius: 1.2em;
  background-color: currentColor;
  font-weight: 600;
}

@container (width < 26rem) {
  .top, .panels { grid-template-columns: 1fr; }
  .top > :global(svg) { justify-self: center; width: 55%; }
}
