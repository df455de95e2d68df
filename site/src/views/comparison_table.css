.gap { --tone: var(--neutral); display: inline-flex; align-items: center; vertical-align: middle }
.gap.worse { --tone: var(--bad); color: var(--bad) }
.gap.better { --tone: var(--good) }
.figure { min-width: 6.2rem }
.figure small { color: var(--muted-foreground); font-size: 0.75rem }

/* The bars take the width that the other columns leave, and keep their thickness. */
svg { width: clamp(4rem, 100cqw - 49.5rem, 11rem) }
line, circle { vector-effect: non-scaling-stroke }
circle { fill: var(--tone); stroke: var(--tone); stroke-width: 2 }
.range { stroke: var(--tone); stroke-width: 7; opacity: 0.3 }
.zero { stroke: var(--baseline) }

.samples { display: inline-grid; gap: 1px; min-width: 5.8rem; font-size: 0.8rem; vertical-align: middle }
progress { --primary: var(--canary); width: 100%; height: 3px; margin: 0 }

/* A fixed width keeps the columns still while the findings change. */
.verdict { display: inline-block; min-width: 7.3rem; padding-inline: 0.4rem; text-align: center }
.hold { min-width: 5.2rem; padding-inline: 0.4rem; border: 1px solid var(--border); font-size: 0.8rem }

/* The data table draws the rows and cells, so rules for those need :global. */
@media (max-width: 58rem) {
  #comparison :global(.name-cell) { white-space: normal; line-height: 1.15 }
}

/* Where the table turns into cards, each has three rows: the group, its rates, and its controls. */
@media (max-width: 48rem) {
  #comparison :global(tbody tr) {
    display: grid;
    grid-template-areas:
      "name name name finding finding"
      "old canary gap gap gap"
      "samples samples required required steer";
    grid-template-columns: 3.3rem 3.3rem minmax(0, 1fr) 1.2rem 5.2rem;
    align-items: center;
    gap: 0.3rem 0;
    padding-block: 0.45rem;
  }

  #comparison :global(td) {
    display: grid;
    justify-items: start;
    height: auto;
    margin: 0;
    padding: 0;
    font-size: 0.86rem;
    line-height: 1.2;
  }

  #comparison :global(td)::before { width: auto; margin: 0; font-size: 0.72rem }
  #comparison :global(.name-cell) { grid-area: name }
  #comparison :global(.old-cell) { grid-area: old }
  #comparison :global(.canary-cell) { grid-area: canary }
  #comparison :global(.gap-cell) { grid-area: gap; justify-items: end }
  #comparison :global(.samples-cell) { grid-area: samples }
  #comparison :global(.finding-cell) { grid-area: finding; justify-items: end }
  #comparison :global(.required-cell) { grid-area: required; justify-items: center; gap: 0.2rem }
  #comparison :global(.steer-cell) { grid-area: steer; justify-items: end }
  #comparison :global(.steer-cell)::before { content: none }

  svg { width: clamp(2rem, 100cqw - 14rem, 7rem) }
  .figure { min-width: 5.7rem; text-align: end }
  .verdict { min-width: 0; font-size: 0.72rem }
  .hold { min-height: 2rem }
}
