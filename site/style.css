@import "stet/look";

@palette { color: #0f6b6b; gray: warm; buttons: ink }

:root {
  --font-heading: "Iowan Old Style", "Palatino Linotype", Charter, Georgia, serif;
  --paper: light-dark(#f6f3ec, #151412);
  --fail: light-dark(#c22a1c, #ff8b7b);
  --pass: light-dark(#0f6b5f, #62d2bd);
  --below: light-dark(#8a5a00, #f0bd55);
}

html, body { background: var(--paper); }
h1, h2, h3, p { margin: 0; }
h2 { font-family: var(--font-heading); font-size: 1.25rem; }
h3 { font-family: var(--font-heading); font-size: 1.125rem; }

.style-h1 { --ink: light-dark(#2f3fb5, #9fabff); }
.style-h2 { --ink: light-dark(#9a2c8c, #f09be4); }
.style-h3 { --ink: light-dark(#086a96, #6cc8f2); }
.style-h4 { --ink: light-dark(#7a4a26, #dcae8a); }
.style-body { --ink: light-dark(#2b2824, #ece7de); }
.style-caption { --ink: light-dark(#55701a, #b5d273); }

.fails { color: var(--fail); }
.passes { color: var(--pass); }
.too-small { color: var(--below); }

/* The two kinds of failure are hatched in opposite directions, so they differ by more than color. */
.hatched {
  --tint: color-mix(in srgb, currentColor 7%, transparent);
  --stripe: color-mix(in srgb, currentColor 24%, transparent);
  background: repeating-linear-gradient(var(--slant, 135deg), var(--stripe) 0 1.5px, var(--tint) 1.5px 8px);
}
.hatched.too-small { --slant: 45deg; }

.app {
  display: grid;
  grid-template-columns: minmax(0, 1fr);
  gap: 0.875rem;
  max-width: 92rem;
  margin-inline: auto;
  padding: 1rem clamp(0.5rem, 2vw, 1.75rem) 3rem;
}

.panel {
  display: grid;
  grid-template-columns: minmax(0, 1fr);
  align-content: start;
  gap: 0.75rem;
  padding: 1rem clamp(0.75rem, 2vw, 1.25rem);
  border: 1px solid var(--border);
  border-radius: 0.75rem;
  background: var(--card);
}

.panel tr { --row-background: var(--card); }
.side-panel { display: flex; flex-direction: column; gap: 0.625rem; }

.panel > header {
  display: flex;
  flex-wrap: wrap;
  align-items: baseline;
  justify-content: space-between;
  gap: 0.25rem 1rem;
}

/* The chart and the map share these margins, so that a width is at the same place in both. */
.track { position: relative; margin-inline: 3rem 0.75rem; user-select: none; }

.hint { color: var(--muted-foreground); font-size: 0.8125rem; }

.caveat { color: var(--below); font-size: 0.8125rem; font-weight: 600; }

.probe {
  position: absolute;
  inset-block: 0;
  border-left: 1.5px solid var(--foreground);
  pointer-events: none;
}

.bench {
  display: grid;
  grid-template-columns: minmax(0, 1fr) 22rem;
  gap: 0.875rem;
  margin: 0;
  padding: 0;
}

.across { grid-column: 1 / -1; }
.pair { display: grid; grid-template-columns: minmax(0, 2fr) minmax(0, 3fr); gap: inherit; }

.inline-form {
  display: grid;
  grid-template-columns: minmax(0, 1fr) auto;
  align-items: end;
  gap: 0.375rem 0.5rem;
  max-width: none;
}

.inline-form > button { align-self: end; }
.inline-form > p { grid-column: 1 / -1; }

@media (max-width: 62rem) {
  .bench, .pair { grid-template-columns: minmax(0, 1fr); }
}
