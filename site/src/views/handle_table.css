input { width: 100%; min-width: 3.5rem; font-variant-numeric: tabular-nums; }
