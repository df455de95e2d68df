.total td { border-top: 2px solid var(--border); font-weight: 700 }
.total td:not(:first-child) { text-align: end }
