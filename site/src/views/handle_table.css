.handles :global(input), form :global(input) { width: 100%; font-variant-numeric: tabular-nums; }

/* Tighter cells keep the Remove buttons on a phone's screen. */
@media (max-width: 36rem) {
  .handles :global(table) { min-width: 0 !important; }
  .handles :global(:is(th, td)) { padding-inline: 0.125rem; white-space: normal; }
}
