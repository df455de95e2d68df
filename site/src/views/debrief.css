.debrief { display: grid; gap: 0.8rem; border-color: var(--tone) }

h2 { color: var(--tone); font-size: 1.7rem; outline: none; scroll-margin-top: 10rem }
h3 { font-size: 0.95rem }

.again { justify-self: start }

.truth { display: grid; grid-template-columns: auto 1fr; gap: 0.3rem 1rem; margin: 0 }
.truth dt { color: var(--muted-foreground); font-weight: 400 }
.truth dt, .truth dd { margin: 0 }
.victims { display: flex; flex-wrap: wrap; gap: 0.3rem }

.outcomes { display: grid; grid-template-columns: repeat(auto-fit, minmax(14rem, 1fr)); gap: 0.7rem }
.outcome { padding: 0.8rem 1rem; border-radius: 10px; background: var(--page) }
.outcome strong { font-size: 2.1rem; letter-spacing: -0.02em }
.ending { color: var(--tone); font-size: 0.88rem }
.withdrawn { margin-top: 0.4rem; font-size: 0.88rem }
.ongoing { color: var(--bad); font-weight: 700 }

.toll {
  display: flex;
  height: 0.6rem;
  margin-bottom: 0.4rem;
  overflow: hidden;
  border-radius: 2px;
  background: var(--border);
}

.during { background: var(--bad) }
.after { background: repeating-linear-gradient(-45deg, var(--bad) 0 3px, transparent 3px 6px) }
