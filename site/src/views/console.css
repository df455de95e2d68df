.console {
  padding: 0;
  overflow: hidden;
  box-shadow: 0 4px 14px rgb(0 0 0 / 0.07);
}

.advice {
  display: flex;
  align-items: center;
  gap: 0.25rem 1rem;
  padding: 0.7rem 1.15rem;
  background: color-mix(in srgb, var(--tone) 11%, var(--panel));
  outline: none;
  transition: background 0.3s;
}

h2 { display: grid; flex: 0 0 6.5rem; color: var(--tone); line-height: 1.1 }
h2 small { color: inherit; font-size: 0.78rem; font-weight: 500 }
h2 strong { font-size: 1.8rem; letter-spacing: -0.02em }

/* Advice to widen or to wait for samples has more to say, and mustn't crowd out the evidence. */
.compact { font-size: 0.82rem; line-height: 1.3 }
#outlook { margin-top: 0.15rem; font-size: 0.86rem; font-weight: 600 }
#unknowns { margin: 0.15rem 0 0; padding-left: 1rem; font-size: 0.86rem }
#unknowns li { margin: 0 }

#offer {
  height: auto;
  margin-top: 0.35rem;
  padding-block: 0.2rem;
  border: 1px solid var(--tone);
  background: var(--panel);
  text-align: start;
  white-space: normal;
}

.stages { display: flex; gap: 2px; margin: 0; padding: 0; list-style: none }

.stages li {
  margin: 0;
  padding: 0.2rem 0.5rem;
  background: var(--page);
  color: var(--muted-foreground);
  font-size: 0.8rem;
  transition: background 0.3s;
}

.stages li:first-child { border-radius: 1rem 0 0 1rem; padding-left: 0.7rem }
.stages li:last-child { border-radius: 0 1rem 1rem 0 }
.stages .done { background: color-mix(in srgb, var(--canary) 25%, var(--panel)); color: inherit }
.stages [aria-current] { background: var(--canary); color: #1d1600; font-weight: 700 }

#clock { color: var(--muted-foreground); font-size: 0.85rem }

@media (max-width: 40rem) {
  .advice { display: grid; align-content: start; min-height: 9rem }
  h2 { display: flex; align-items: baseline; gap: 0.5rem }
}

/* The rest of this sheet holds the four buttons still, and console_layout.tests checks it. */

.console-column {
  /* The buttons end within this much of the column's top, even on a phone, where they take two rows.
     Raise it if the controls get taller. */
  --buttons-depth: 11rem;

  /* A page that got shorter while it was scrolled to its end would move the buttons. At this height,
     its end is past the point where they stick or leave the window. */
  min-height: calc(100vh + var(--buttons-depth) - var(--space-below-main));
  align-content: start;
  position: relative;
}

/* When the advice changes height, a browser scrolls to keep the first thing in sight still, and passes
   over a sticky console. This reaches past the buttons, with some to spare, so near the top the browser
   finds it, and doesn't scroll the console loose. */
.console-column::before {
  content: "";
  position: absolute;
  width: 1px;
  height: calc(var(--buttons-depth) + 3rem);
}

/* The console stays in reach while the evidence scrolls, if the window has room for both. */
@media (min-width: 60rem) and (min-height: 44rem) {
  .console-column {
    --sticks-at: 0.5rem;

    /* That's with the wordiest advice, six groups held back and a schedule. Raise it if the console
       gets more to say. */
    --tallest-console: 20rem;
  }

  .console { position: sticky; top: var(--sticks-at); z-index: 5 }

  /* This keeps a focused control from scrolling under it. */
  .console ~ :global(* :is(input, button, [tabindex])) {
    scroll-margin-top: calc(var(--sticks-at) + var(--tallest-console));
  }
}

.controls {
  display: flex;
  flex-wrap: wrap;
  align-items: end;
  gap: 0.6rem 0.9rem;
  padding: 0.45rem 1.15rem 0.7rem;

  /* Each part has a set width, so no change of its words can move a button or wrap the row. If one
     gets longer words, widen it here. */
  --stages-width: 14rem;
  --clock-width: 7rem;
  --button-width: 7.5rem;
  --widen-button-width: 9rem;
}

.progress { width: var(--stages-width) }
#clock { flex: 1 1 var(--clock-width) }

.choices {
  display: grid;
  grid-template-columns: repeat(2, var(--button-width)) var(--widen-button-width) var(--button-width);
  gap: 0.4rem;
  margin-left: auto;
}

.choices button { padding-inline: 0 }

@media (max-width: 40rem) {
  .choices { grid-template-columns: repeat(2, minmax(0, 1fr)); width: 100% }
}

/* Here "Widen to 100%" fits only without its icon. */
@media (max-width: 22rem) {
  .choices :global(svg) { display: none }
}
