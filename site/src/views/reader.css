.controls { display: flex; flex-wrap: wrap; align-items: center; gap: 0.5rem; }
.controls [type=range] { width: 12rem; }
.controls .width { width: 4rem; text-align: center; }
.controls select { width: auto; }

.comparison { display: grid; grid-template-columns: 1fr 1fr 19.5rem; gap: 1rem 1.25rem; }

figure {
  container-type: inline-size;
  margin: 0;
  border: 1px solid var(--input);
  border-radius: 0.5rem;
  background: var(--muted);
  overflow: hidden;
}

figcaption {
  margin: 0;
  padding: 0.25rem 0.75rem;
  border-bottom: 1px solid var(--border);
  color: var(--foreground);
  font-size: 0.8125rem;
}

figcaption::before {
  content: "● ● ●" / "";
  margin-right: 0.75rem;
  font-size: 0.625rem;
  opacity: 0.3;
}

.sheet {
  height: 16rem;
  margin-inline: auto;
  padding: 2cqw;
  background: var(--card);
  font-family: var(--font-heading);
  overflow: hidden;
}

.sheet p { margin-bottom: 0.25em; color: var(--ink); line-height: 1.2; overflow-wrap: anywhere; }
.sheet .heading { font-weight: 700; line-height: 1; }

.more-text {
  height: 100%;
  background: linear-gradient(transparent 60%, var(--border) 0) 0 0 / 100% 1.2em;
  opacity: 0.6;
}

ul { display: grid; align-content: center; gap: 1.125rem; margin: 0; padding: 0; }

.growth {
  display: grid;
  grid-template-columns: 1fr auto;
  gap: 0.375rem;
  margin: 0;
  font-variant-numeric: tabular-nums;
}

.bar { position: relative; grid-column: 1 / -1; border-radius: 1rem; background: var(--muted); }
.bar div { height: 0.5rem; border-radius: inherit; background: currentColor; }

.bar::after {
  content: "";
  position: absolute;
  inset: -0.25rem auto -0.25rem 50%;
  border-left: 2px solid;
}

@media (max-width: 62rem) {
  .comparison { grid-template-columns: 1fr 1fr; column-gap: 0.5rem; }
  .sheet { height: min(16rem, 110cqw); }
  figcaption::before { content: none; }
  ul { grid-column: 1 / -1; }
}
