.steering { display: flex; flex-wrap: wrap; align-items: center; gap: 0 1.25rem; padding: 0.45rem 1.15rem }
[role="status"] { flex: 1 1 22rem }

label { flex: none; margin: 0; padding-block: 0.15rem; font-size: 0.86rem }

#held { width: fit-content; max-width: none; margin-block: 0.2rem; padding: 0.2rem 0.6rem; border-radius: 6px; font-size: 0.82rem; line-height: 1.3 }
#held :global(svg) { margin-right: 0.3rem }

@media (max-width: 40rem) {
  .steering { display: block }
  #held { margin-top: 0.4rem }
}
