.masthead, main { padding-inline: max(1rem, (100% - 86rem) / 2) }

.masthead {
  display: flex;
  flex-wrap: wrap;
  align-items: center;
  gap: 0.2rem 1.2rem;
  padding-block: 0.65rem;
  background: #161b26;
  color: #b9c2d2;
}

.masthead button { margin-left: auto; background: #2c3445; color: #fff }

h1 { display: flex; align-items: center; gap: 0.5rem; color: #fff; font-size: 1.2rem }
h1 :global(svg) { width: 1.6rem; height: 1.6rem; color: #ffcd3c }

main, .evidence, .trap { display: grid; grid-template-columns: minmax(0, 1fr); gap: 0.9rem }
main { align-items: start; padding-block: 0.9rem 3rem }

/* A page that got shorter while it was scrolled to its end would move the console's buttons. At this
   height, its end is past the point where they stick or leave the window. */
.evidence { position: relative; align-content: start; min-height: calc(100vh + 8rem) }

/* When the advice changes height, a browser scrolls to keep the first thing in sight still, and passes
   over a sticky console. Near the top it finds this, and so doesn't scroll the console loose. */
.evidence::before { content: ""; position: absolute; width: 1px; height: 14rem }

.unfold { justify-content: space-between; border: 1px solid var(--border); background: var(--panel) }
.folded { display: none }

@media (max-width: 40rem) {
  .masthead p { flex: 1 1 10rem; font-size: 0.85rem }
}

@media (min-width: 78rem) {
  .unfold { display: none }
  .folded { display: block }
  main { grid-template: "picker picker" "trap evidence" / 19rem minmax(0, 1fr) }
  .picker { grid-area: picker }
  .trap { grid-area: trap }
  .evidence { grid-area: evidence }
}

@media (min-width: 78rem) and (min-height: 44rem) {
  .trap { position: sticky; top: 0.5rem }
}
