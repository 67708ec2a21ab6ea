.level-shrinks { --level: light-dark(#b36bb0, #7c3f7a); }
.level-far { --level: light-dark(#f6c9a3, #5a3521); }
.level-near { --level: light-dark(#fbecc9, #6d5c33); }
.level-enough, .any-passes { --level: light-dark(#6dbfae, #3fa592); }
.level-ample { --level: light-dark(#2a8c7e, #7adbc8); }
.all-fail { --level: var(--fail); }

path { fill: var(--level); shape-rendering: crispEdges; }

/* The outline keeps a failure at a single width from being too thin to see. */
path.all-fail { stroke: var(--level); stroke-width: 1.5; vector-effect: non-scaling-stroke; }

.map { display: grid; gap: 1px; font-size: 0.75rem; line-height: 1.25rem; }

.lane {
  position: relative;
  height: 1.25rem;
  background: var(--muted);
  cursor: crosshair;
  touch-action: pan-y;
}

.overall { margin-bottom: 0.375rem; }
svg { display: block; width: 100%; height: 100%; }

.zoom {
  position: absolute;
  right: calc(100% + 0.5rem);
  color: var(--muted-foreground);
  pointer-events: none;
}

.current .zoom, .overall .zoom { color: var(--foreground); font-weight: 700; }

.reading {
  position: absolute;
  top: 0.125rem;
  left: 0.25rem;
  padding-inline: 0.25rem;
  border-radius: 0.25rem;
  background: color-mix(in srgb, var(--card) 88%, transparent);
  font-variant-numeric: tabular-nums;
  line-height: 1rem;
  white-space: nowrap;
}

.flipped .reading { left: auto; right: 0.375rem; }
.current .reading { background: var(--foreground); color: var(--card); font-weight: 700; }

.legend { display: flex; flex-wrap: wrap; gap: 0 0.75rem; margin: 0; padding: 0; list-style: none; }
.legend li { display: flex; align-items: center; gap: 0.25rem; margin: 0; }

.legend li::before {
  content: "";
  width: 0.75rem;
  height: 0.75rem;
  border-radius: 3px;
  background: var(--level);
}
