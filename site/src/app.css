.masthead, main { padding-inline: max(1rem, (100% - 86rem) / 2) }

.masthead {
  display: flex;
  flex-wrap: wrap;
  align-items: center;
  gap: 0.2rem 1.2rem;
  padding-block: 0.65rem;
  background: #161b26;
  color: #b9c2d2;
}

h1 { display: flex; align-items: center; gap: 0.5rem; color: #fff; font-size: 1.2rem }
h1 :global(svg) { width: 1.6rem; height: 1.6rem; color: #ffcd3c }

main { display: grid; grid-template-columns: minmax(0, 1fr); gap: 0.9rem; padding-block: 0.9rem 3rem }
