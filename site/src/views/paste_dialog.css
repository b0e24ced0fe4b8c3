:global(dialog.paste) { --code-min-height: 10rem; --code-max-height: 38dvh; width: 52rem }
.problems { display: block; max-height: 24dvh; overflow: auto }
.problems ul { margin: 0.25rem 0 0; padding-inline-start: 1.25rem }

footer { display: flex; flex-wrap: wrap; justify-content: end; gap: 0.5rem }
