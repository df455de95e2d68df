.rates { display: grid; grid-template-columns: repeat(auto-fit, minmax(min(21rem, 100%), 1fr)); gap: 0.9rem }

dl { display: flex; flex-wrap: wrap; gap: 0.3rem 1.4rem; margin: 0.7rem 0 0.4rem }
dt { color: var(--muted-foreground); font-size: 0.8rem; font-weight: 400 }
dd { margin: 0; font-size: clamp(1.1rem, 4.5vw, 1.55rem); font-weight: 650; line-height: 1.2 }
dd small { font-size: 0.82rem; font-weight: 400 }

.gap { margin-left: auto; text-align: right }
.gap dd { color: var(--tone) }
