.gap { --tone: var(--neutral); display: inline-flex; align-items: center; vertical-align: middle }
.gap.worse { --tone: var(--bad); color: var(--bad) }
.gap.better { --tone: var(--good) }
.figure { min-width: 6.6rem }
.figure small { color: var(--muted-foreground); font-size: 0.75rem }

svg { width: clamp(6.5rem, 12vw, 11rem) }
circle { fill: var(--tone) }
.range { stroke: var(--tone); stroke-width: 7; opacity: 0.3 }
.zero { stroke: var(--baseline) }

.samples { display: inline-grid; gap: 1px; min-width: 5.8rem; font-size: 0.8rem; vertical-align: middle }
progress { --primary: var(--canary); width: 100%; height: 3px; margin: 0 }

/* A fixed width keeps the columns still while the findings change. */
.verdict { display: inline-block; min-width: 7.8rem; text-align: center }
