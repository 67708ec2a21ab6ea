h2 { font-size: 1.5rem; outline: none; }

button {
  display: grid;
  grid-template-columns: 1fr auto;
  align-items: baseline;
  gap: 0.125rem 0.5rem;
  padding: 0.5rem 0.75rem;
  border-radius: 0.5rem;
  background: color-mix(in srgb, currentColor 8%, transparent);
  text-align: start;
}

button:hover { box-shadow: inset 0 0 0 1px; }
.problem { font-weight: 600; }
strong { font-size: 1.125rem; font-variant-numeric: tabular-nums; }
.detail { grid-column: 1 / -1; color: var(--foreground); font-size: 0.8125rem; }
