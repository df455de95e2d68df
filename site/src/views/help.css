.help { width: 42rem; max-width: calc(100vw - 2rem) }

header { display: flex; align-items: center; justify-content: space-between }
h2 { font-size: 1.3rem }
h3 { margin: 1rem 0 0; font-size: 1rem }
p, ul { margin-block: 0.25rem 0 }
