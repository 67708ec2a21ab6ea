.chart {
  height: 16rem;
  margin-block: 1.25rem 1.5rem;
  cursor: crosshair;
  touch-action: pan-y;
  outline: none;
  background: var(--muted);
}

.grid, svg { position: absolute; inset: 0; width: 100%; height: 100%; pointer-events: none; }

/* An SVG counts downward, and sizes go up. */
svg { scale: 1 -1; }
path { fill: none; stroke: var(--ink); stroke-linejoin: round; vector-effect: non-scaling-stroke; }
.chosen { stroke-width: 3; }
.suggested { stroke: var(--pass); stroke-width: 2; stroke-dasharray: 6 4; }
.other { stroke-width: 1.5; opacity: 0.7; }

.body-label {
  position: absolute;
  right: 0.5rem;
  font-size: 0.75rem;
  font-weight: 600;
  pointer-events: none;
}

.band { position: absolute; inset-block: 0; border-inline: 1px solid; pointer-events: none; }
.checked { border-color: var(--border); background: var(--card); }

.grid { color: var(--muted-foreground); font-size: 0.75rem; white-space: nowrap; }
.size-tick { position: absolute; inset-inline: 0; border-top: 1px solid var(--border); }
.size-tick span { position: absolute; right: calc(100% + 0.5rem); translate: 0 -50%; }
.width-tick { position: absolute; top: 100%; height: 0.25rem; border-left: 1px solid; }
.width-tick span { position: absolute; top: 100%; translate: -50%; }

@media (max-width: 36rem) {
  .width-tick:nth-child(even of .width-tick) span { display: none; }
}

.narrowing {
  position: absolute;
  inset-block: 0;
  display: flex;
  justify-content: safe center;
  pointer-events: none;
}

.narrowing::before {
  content: "";
  position: absolute;
  inset: -0.375rem -1px 0 0;
  border: 1.5px var(--foreground);
  border-style: solid solid none dashed;
  border-radius: 0.375rem 0.375rem 0 0;
}

.narrowing.flipped { justify-content: end; }

.narrowing span {
  margin-top: -1.625rem;
  font-size: 0.75rem;
  font-weight: 600;
  white-space: nowrap;
}

.spot {
  position: absolute;
  width: 0.5rem;
  height: 0.5rem;
  background: var(--foreground);
  translate: -50% 50%;
  rotate: 45deg;
}
