:global(dialog.reading) { width: min(72rem, 100vw - 1rem); max-width: none; }

.halves { display: grid; grid-template-columns: repeat(2, minmax(0, 1fr)); gap: 1.25rem; }

.source {
  --code-min-height: 24rem;
  --code-max-height: 24rem;
  display: grid;
  grid-template-columns: minmax(0, 1fr);
  align-content: start;
  gap: 0.5rem;
}

ul { display: grid; align-content: start; gap: 0.5rem; margin: 0; padding: 0; list-style: none; }
li { display: grid; grid-template-columns: 10rem minmax(0, 1fr); align-items: start; gap: 0.75rem; margin: 0; }
li + li { padding-top: 0.5rem; border-top: 1px solid var(--border); }
li :global(input) { width: 100%; font-family: var(--font-mono, monospace); }

.finding { display: grid; gap: 0.25rem; font-size: 0.875rem; overflow-wrap: anywhere; }

.deciders {
  display: grid;
  grid-template-columns: auto minmax(0, 1fr);
  gap: 0 0.5rem;
  color: var(--muted-foreground);
  font-size: 0.75rem;
}

.deciders code { padding: 0; border: 0; background: none; font-size: inherit; }

footer { display: flex; flex-wrap: wrap; align-items: center; justify-content: end; gap: 0.5rem; }
footer p { flex: 1 1 16rem; }

@media (max-width: 62rem) {
  .halves { grid-template-columns: minmax(0, 1fr); }
  .source { --code-min-height: 10rem; --code-max-height: 10rem; }
}

@media (max-width: 36rem) {
  li { grid-template-columns: minmax(0, 1fr); gap: 0.25rem; }
}
