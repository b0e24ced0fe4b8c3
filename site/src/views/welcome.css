section.empty { justify-self: center; gap: 1rem; margin-top: 12vh; padding: 3rem clamp(1rem, 5vw, 4rem) }
section :global(svg) { width: 3rem; height: 3rem; color: var(--green) }
h2 { font: 600 1.75rem var(--font-heading) }
.row { justify-content: center }
