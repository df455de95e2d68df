header > div:first-child { flex: 1 1 18rem }

.skylines {
  display: grid;
  grid-template-columns: repeat(auto-fit, minmax(15rem, 1fr));
  gap: 1rem 3rem;
  margin-top: 0.7rem;
}

figure { margin: 0 }
figcaption { display: flex; justify-content: space-between; margin-top: 0.3rem; color: inherit; font-size: 0.86rem }

.plot {
  position: relative;
  display: flex;
  height: 9rem;
  border-top: 1px dotted var(--border);
  border-bottom: 1px solid var(--neutral);
}

.top { position: absolute; font-size: 0.75rem }
.slot { display: flex; align-items: end; min-width: 0 }
.slot:is(:hover, :focus-visible) { background: var(--page) }

.bar { width: 100%; background: var(--version); box-shadow: inset -1px 0 var(--panel) }
.bar.fast { opacity: 0.5 }
.bar.flagged { background: var(--bad) }

.average {
  position: absolute;
  inset-inline: 0;
  border-bottom: 1px dashed;
  padding-left: 3rem;
  font-size: 0.8rem;
  font-weight: 650;
  pointer-events: none;
}

@media (prefers-reduced-motion: no-preference) {
  .slot { transition: width 0.6s }
  .bar { transition: height 0.6s }
  .average { transition: bottom 0.6s }
}
