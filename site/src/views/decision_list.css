h3 { font-size: 0.95rem }

ol { columns: 22rem; margin: 0.3rem 0 0; padding: 0; font-size: 0.88rem; list-style: none }
li { display: flex; margin: 0; padding-block: 0.15rem; break-inside: avoid }
.minute { flex: 0 0 5.5rem; color: var(--muted-foreground) }
