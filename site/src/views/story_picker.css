.stories {
  display: grid;
  grid-auto-columns: minmax(9.6rem, 1fr);
  grid-auto-flow: column;
  gap: 0.6rem;
  overflow-x: auto;

  /* This leaves room for the focus ring inside the box that scrolls. */
  margin: -4px;
  padding: 4px;
}

.story {
  display: grid;
  align-content: start;
  justify-content: start;
  gap: 0.1rem;
  padding: 0.6rem 0.8rem;
  border: 1px solid var(--border);
  border-radius: 10px;
  background: var(--panel);
  line-height: 1.3;
  text-align: start;
  white-space: normal;
}

.story:hover { border-color: var(--canary) }

.story[aria-pressed="true"] {
  border-color: var(--canary);
  background: color-mix(in srgb, var(--canary) 13%, var(--panel));
  box-shadow: inset 0 0 0 1px var(--canary);
}
