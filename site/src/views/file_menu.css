.file-menu { --gap: 0.125rem }
.file-menu :global(button) { justify-content: start; width: 100%; margin: 0 }
