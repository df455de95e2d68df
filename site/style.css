@import "stet/look";

@palette { color: #e9ae0b; gray: cool; buttons: ink }

:root {
  --font-size: 15px;
  --radius: 8px;
  --page: light-dark(#f2f4f7, #0d1016);
  --panel: light-dark(#fff, #171b24);
  --baseline: light-dark(#5f7ca6, #85a3d1);
  --canary: light-dark(#e9ae0b, #ffcd3c);
  --good: light-dark(#14784a, #55d295);
  --bad: light-dark(#c42b36, #ff8189);
  --doubt: light-dark(#96590a, #f3b55a);
  --neutral: light-dark(#566173, #a3adbd);
}

body {
  background: var(--page);
  font-variant-numeric: tabular-nums;
}

h2 { font-size: 1.05rem }

.panel {
  min-width: 0;
  padding: 1rem 1.15rem;
  border: 1px solid var(--border);
  border-radius: 12px;
  background: var(--panel);
}

.note {
  color: var(--muted-foreground);
  font-size: 0.82rem;
}

/* A tone sets the color in which a part draws its verdict. */
.tone-good { --tone: var(--good) }
.tone-bad { --tone: var(--bad) }
.tone-doubt { --tone: var(--doubt) }
.tone-neutral { --tone: var(--neutral) }
