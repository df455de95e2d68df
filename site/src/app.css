.masthead, main { padding-inline: max(1rem, (100% - 86rem) / 2) }

.masthead {
  display: flex;
  flex-wrap: wrap;
  align-items: center;
  gap: 0.2rem 1.2rem;
  padding-block: 0.65rem;
  background: #161b26;
  color: #b9c2d2;
}

.masthead button { margin-left: auto; background: #2c3445; color: #fff }

h1 { display: flex; align-items: center; gap: 0.5rem; color: #fff; font-size: 1.2rem }
h1 :global(svg) { width: 1.6rem; height: 1.6rem; color: #ffcd3c }

main, .evidence, .trap { display: grid; grid-template-columns: minmax(0, 1fr); gap: 0.9rem }

/* console.css counts this space toward how far the page can scroll. */
main { --space-below-main: 3rem; align-items: start; padding-block: 0.9rem var(--space-below-main) }

.unfold { justify-content: space-between; border: 1px solid var(--border); background: var(--panel) }
.folded { display: none }

@media (max-width: 40rem) {
  .masthead p { flex: 1 1 10rem; font-size: 0.85rem }
}

@media (min-width: 78rem) {
  .unfold { display: none }
  .folded { display: block }
  main { grid-template: "picker picker" "trap evidence" / 19rem minmax(0, 1fr) }
  .picker { grid-area: picker }
  .trap { grid-area: trap }
  .evidence { grid-area: evidence }
}

@media (min-width: 78rem) and (min-height: 44rem) {
  .trap { position: sticky; top: 0.5rem }
}
