.console {
  padding: 0;
  overflow: hidden;
  box-shadow: 0 4px 14px rgb(0 0 0 / 0.07);
}

/* The choices stay in reach while the evidence scrolls, if the window has room for both. */
@media (min-width: 60rem) and (min-height: 44rem) {
  .console { position: sticky; top: 0.5rem; z-index: 5 }
}

.advice {
  display: flex;
  align-items: center;
  gap: 0.25rem 1rem;
  padding: 0.7rem 1.15rem;
  background: color-mix(in srgb, var(--tone) 11%, var(--panel));
  outline: none;
  transition: background 0.3s;
}

h2 { display: grid; flex: 0 0 6.5rem; color: var(--tone); line-height: 1.1 }
h2 small { color: inherit; font-size: 0.78rem; font-weight: 500 }
h2 strong { font-size: 1.8rem; letter-spacing: -0.02em }

/* Advice to widen or to wait for samples has more to say, and mustn't crowd out the evidence. */
.compact { font-size: 0.82rem; line-height: 1.3 }
#outlook { margin-top: 0.15rem; font-size: 0.86rem; font-weight: 600 }
#unknowns { margin: 0.15rem 0 0; padding-left: 1rem; font-size: 0.86rem }
#unknowns li { margin: 0 }

#offer {
  height: auto;
  margin-top: 0.35rem;
  padding-block: 0.2rem;
  border: 1px solid var(--tone);
  background: var(--panel);
  text-align: start;
  white-space: normal;
}

/* Each part here has a set width, so no change of its words can move a button or wrap the row. */
.controls {
  display: flex;
  flex-wrap: wrap;
  align-items: end;
  gap: 0.6rem 0.9rem;
  padding: 0.45rem 1.15rem 0.7rem;
}

.progress { width: 14rem }
.stages { display: flex; gap: 2px; margin: 0; padding: 0; list-style: none }

.stages li {
  margin: 0;
  padding: 0.2rem 0.5rem;
  background: var(--page);
  color: var(--muted-foreground);
  font-size: 0.8rem;
  transition: background 0.3s;
}

.stages li:first-child { border-radius: 1rem 0 0 1rem; padding-left: 0.7rem }
.stages li:last-child { border-radius: 0 1rem 1rem 0 }
.stages .done { background: color-mix(in srgb, var(--canary) 25%, var(--panel)); color: inherit }
.stages [aria-current] { background: var(--canary); color: #1d1600; font-weight: 700 }

#clock { flex: 1 1 7rem; color: var(--muted-foreground); font-size: 0.85rem }

.choices { display: grid; grid-template-columns: 7.5rem 7.5rem 9rem 7.5rem; gap: 0.4rem; margin-left: auto }
.choices button { padding-inline: 0 }

@media (max-width: 40rem) {
  .advice { display: grid; align-content: start; min-height: 9rem }
  h2 { display: flex; align-items: baseline; gap: 0.5rem }
  .choices { grid-template-columns: repeat(2, minmax(0, 1fr)); width: 100% }
}

@media (max-width: 22rem) {
  .choices :global(svg) { display: none }
}
