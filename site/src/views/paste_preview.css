/* A table reaches a little past its sides, so the box that scrolls does too. */
.preview {
  display: grid;
  grid-template-columns: minmax(0, 1fr);
  gap: 1rem;
  max-height: 64dvh;
  margin-inline: -1rem;
  padding-inline: 1rem;
  overflow: auto;
}

.outcome { display: grid; gap: 0.25rem; outline: none }
section { display: grid; grid-template-columns: minmax(0, 1fr); gap: 0.375rem }
h3, p { margin: 0 }
ul { margin: 0; padding-inline-start: 1.25rem }
.left-out h3 { color: var(--red) }
