.grip {
  position: absolute;
  width: 1.75rem;
  height: 1.75rem;
  min-height: 0;
  padding: 0;
  border-radius: 50%;
  background: none;
  translate: -50% 50%;
  cursor: grab;
  touch-action: none;
  transition: none;
  outline-offset: -2px;
}

.grip:active { cursor: grabbing; }

.grip::before {
  content: "";
  position: absolute;
  inset: 0.4375rem;
  border: 2.5px solid var(--ink);
  border-radius: 50%;
  background: var(--ink);
  box-shadow: 0 0 0 2px var(--card);
}

/* As in a textbook's graph, the hollow end of a jump is the one that the width itself doesn't get. */
.before-jump::before { background: var(--card); }

.grip > span {
  position: absolute;
  bottom: 90%;
  left: 50%;
  translate: -50%;
  padding-inline: 0.25rem;
  border-radius: 0.25rem;
  background: color-mix(in srgb, var(--card) 85%, transparent);
  color: var(--ink);
  font-size: 0.75rem;
  font-weight: 700;
  line-height: 1.3;
  white-space: pre;
  pointer-events: none;
}

.before-jump > span { top: 90%; bottom: auto; }
.detail { display: none; }

.grip:is(:hover, :active, :focus-visible) { z-index: 1; }
.grip:is(:hover, :active, :focus-visible)::before { scale: 1.25; }
.grip:is(:hover, :active, :focus-visible) > span { background: var(--ink); color: var(--card); }
.grip:is(:hover, :active, :focus-visible) .detail { display: inline; }
