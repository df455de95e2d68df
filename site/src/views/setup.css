.setup {
  display: grid;
  grid-template-columns: repeat(auto-fit, minmax(min(16rem, 100%), 1fr));
  align-items: start;
  gap: 1.1rem 2rem;
}

.intro, footer { grid-column: 1 / -1 }
footer { display: flex; flex-wrap: wrap; align-items: center; gap: 0.5rem }
#seed { flex: auto }
.share { flex: 0 1 17rem }

fieldset { display: grid; gap: 0.2rem; min-width: 0; margin: 0; padding: 0; border: 0 }
legend { display: flex; align-items: center; gap: 0.4rem; margin: 0 0 0.1rem; padding: 0; font-weight: 650 }
input[type="range"] { width: 100%; min-height: 0; height: 1.4rem; margin: 0 }

.amount, .symptom { font-size: 0.86rem }
.symptom { margin-top: 0.4rem }

.segment { display: grid; grid-template-columns: 1.1fr 1.2fr 0.9fr; gap: 0.25rem }
.segment label { gap: 0.1rem; min-width: 0; margin: 0; color: var(--muted-foreground); font-size: 0.75rem }

select {
  width: 100%;
  min-width: 0;
  padding-inline: 0.4rem 1.2rem;
  background-position: right calc(0.3rem + 5px) center, right 0.3rem center;
  font-size: 0.82rem;
}
