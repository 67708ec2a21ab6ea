h4 { margin: 0; font-size: 0.9375rem; }
ul { margin: 0; padding: 0; list-style: none; }

li {
  margin: 0;
  color: var(--muted-foreground);
  font-size: 0.8125rem;
  font-variant-numeric: tabular-nums;
}

.offer {
  display: flex;
  align-items: center;
  justify-content: space-between;
  gap: 0.5rem;
  padding: 0.375rem 0.75rem;
  border: 2px solid var(--border);
  border-radius: 0.5rem;
}

.previewed { border: 2px dashed var(--pass); }
