@import "stet/look";

@palette { color: #e9ae0b; gray: cool; buttons: ink }

:root {
  --font-size: 15px;
  --radius: 8px;
  --page: light-dark(#f2f4f7, #0d1016);
  --panel: light-dark(#fff, #171b24);
  --baseline: light-dark(#5f7ca6, #85a3d1);
  --canary: light-dark(#e9ae0b, #ffcd3c);
  --good: light-dark(#14784a, #55d295);
  --bad: light-dark(#c42b36, #ff8189);
  --doubt: light-dark(#96590a, #f3b55a);
  --neutral: light-dark(#566173, #a3adbd);
}

html, body {
  background: var(--page);
  font-variant-numeric: tabular-nums;
}

h1, h2, h3, p { margin: 0 }
h2 { font-size: 1.05rem }

.panel {
  min-width: 0;
  padding: 1rem 1.15rem;
  border: 1px solid var(--border);
  border-radius: 12px;
  background: var(--panel);
}

.panel > header {
  display: flex;
  flex-wrap: wrap;
  align-items: center;
  justify-content: space-between;
  gap: 0.3rem 1rem;
}

.note {
  color: var(--muted-foreground);
  font-size: 0.82rem;
}

/* A tone sets the color in which a part draws its verdict. */
.tone-good { --tone: var(--good) }
.tone-bad { --tone: var(--bad) }
.tone-doubt { --tone: var(--doubt) }
.tone-neutral { --tone: var(--neutral) }

.verdict {
  padding: 0.15rem 0.6rem;
  border-radius: 1rem;
  background: color-mix(in srgb, var(--tone) 12%, var(--panel));
  color: var(--tone);
  font-size: 0.8rem;
  font-weight: 600;
  white-space: nowrap;
}

/* What's held back is striped in the old version's color. */
.held, .group-table tr:has(.held) {
  --stripe: color-mix(in srgb, var(--baseline) 8%, transparent);
  background: repeating-linear-gradient(-45deg, var(--stripe) 0 8px, transparent 8px 16px) var(--stripe);
}

.verdict.held { background: var(--neutral); color: var(--panel) }

/* A key is a version's name, after a square of its color. */
.baseline { --version: var(--baseline) }
.canary { --version: var(--canary) }

.key::before {
  content: "";
  display: inline-block;
  width: 0.7em;
  height: 0.7em;
  margin-right: 0.4em;
  border-radius: 2px;
  background: var(--version);
}

/* The comparison table and the raw counts share these. */
.group-table { container-type: inline-size; margin-block: 0.5rem }
.group-table tr { --row-background: var(--panel) }
.group-table th { background: var(--panel); font-size: 0.82rem }
.group-table tr:has(.held) { --row-background: transparent }
.group-table tr:has(.tone-bad) { --row-background: color-mix(in srgb, var(--bad) 7%, var(--panel)) }

@media (min-width: 40rem) {
  .group-table :is(td, th):not(:first-child, :last-child) { padding-inline: 0.3rem }
  .group-table td { height: 2.1rem; padding-block: 0.1rem; font-size: 0.82rem }
}
