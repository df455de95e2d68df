.steering { padding: 0 1.15rem 0.6rem; font-size: 0.82rem; line-height: 1.3 }

#held { padding: 0.2rem 0.6rem; border-radius: 6px }
#held :global(svg) { margin-right: 0.3rem }
