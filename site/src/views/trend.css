svg { display: block; width: 100%; overflow: visible }
text { fill: var(--muted-foreground); font-size: 11px }
circle { fill: var(--tone) }

.plot { fill: var(--page); opacity: 0.7 }
.band { fill: var(--tone); opacity: 0.16 }
.zero { stroke: var(--baseline) }
.widening { stroke: var(--canary); stroke-width: 1.5; stroke-dasharray: 3 3 }
.gap-line { fill: none; stroke: var(--tone); stroke-width: 2; stroke-linejoin: round }

@media (max-width: 30rem) {
  text { font-size: 13px }
}
