.sealed { display: grid; justify-items: center; gap: 0.5rem; padding-block: 1.5rem; text-align: center }
.sealed :global(svg) { width: 2.2rem; height: 2.2rem; color: var(--canary) }
