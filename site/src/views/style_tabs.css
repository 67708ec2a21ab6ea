.styles { display: flex; flex-wrap: wrap; align-items: center; gap: 0.5rem; }

.styles :global([role=tablist]) {
  flex: 1 1 20rem;
  display: grid;
  grid-template-columns: repeat(auto-fit, minmax(9rem, 1fr));
  gap: 0.5rem;
  padding: 0;
  border: 0;
  box-shadow: none;
  overflow: visible;
}

.styles :global([role=tab]) {
  display: grid;
  justify-content: start;
  align-content: start;
  gap: 0.125rem;
  height: auto;
  margin: 0;
  padding: 0.5rem 0.875rem;
  border: 1px solid var(--border);
  border-radius: 0.75rem;
  text-align: start;
  white-space: normal;
}

.styles :global([role=tab][aria-selected=true]) {
  border-color: var(--foreground);
  background: var(--card);
  box-shadow: inset 0 0 0 1px var(--foreground);
}

.name {
  display: flex;
  align-items: center;
  gap: 0.375rem;
  color: var(--foreground);
  font-weight: 600;
}

.name::before { content: ""; width: 1rem; border-top: 3px solid var(--ink); border-radius: 2px; }

.verdict {
  display: flex;
  align-items: center;
  gap: 0.375rem;
  font-size: 0.8125rem;
  font-weight: 400;
}

/* A verdict that began to wrap during a drag would push the chart out from under the pointer. */
@media (max-width: 62rem) {
  .verdict { min-height: 2lh; }
}
