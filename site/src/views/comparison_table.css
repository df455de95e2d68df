.gap { --tone: var(--neutral); display: inline-flex; align-items: center; vertical-align: middle }
.gap.worse { --tone: var(--bad); color: var(--bad) }
.gap.better { --tone: var(--good) }
.figure { min-width: 6.2rem }
.figure small { color: var(--muted-foreground); font-size: 0.75rem }

/* The bars take the width that the other columns leave, and keep their thickness. */
svg { width: clamp(4rem, 100cqw - 49.5rem, 11rem) }
line, circle { vector-effect: non-scaling-stroke }
circle { fill: var(--tone); stroke: var(--tone); stroke-width: 2 }
.range { stroke: var(--tone); stroke-width: 7; opacity: 0.3 }
.zero { stroke: var(--baseline) }

.samples { display: inline-grid; gap: 1px; min-width: 5.8rem; font-size: 0.8rem; vertical-align: middle }
progress { --primary: var(--canary); width: 100%; height: 3px; margin: 0 }

/* A fixed width keeps the columns still while the findings change. */
.verdict { display: inline-block; min-width: 7.3rem; padding-inline: 0.4rem; text-align: center }
.hold { min-width: 5.2rem; padding-inline: 0.4rem; border: 1px solid var(--border); font-size: 0.8rem }

@media (max-width: 48rem) {
  svg { width: clamp(2rem, 100cqw - 14rem, 7rem) }
  .figure { min-width: 5.7rem; text-align: end }
  .verdict { min-width: 0; font-size: 0.72rem }
  .hold { min-height: 2rem }
}
