section, p, .zooms { display: flex; flex-wrap: wrap; align-items: center; gap: 0.375rem; }

section {
  padding-block: 0.625rem;
  border-block: 1px solid color-mix(in srgb, var(--foreground) 18%, transparent);
}

p :global(input) { width: 3.75rem; font-weight: 600; text-align: center; }
select { width: auto; font-weight: 600; }

.zooms { gap: 0.25rem; }

.zooms button {
  padding: 0 0.375rem;
  border: 1px dashed var(--input);
  border-radius: 1rem;
  background: none;
  box-shadow: none;
  color: var(--muted-foreground);
  text-decoration: line-through;
}

.zooms button[aria-pressed=true] {
  border: 1px solid var(--pass);
  background: color-mix(in srgb, var(--pass) 8%, var(--card));
  color: var(--pass);
  text-decoration: none;
}
