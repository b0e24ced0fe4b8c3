.sidebar { display: grid; grid-template-columns: minmax(0, 1fr); gap: 1.25rem; overflow-wrap: anywhere; outline: none }
section { display: grid; gap: 0.625rem }
h2 { font-size: 1.2rem }
h3 { font: 600 0.875rem var(--font-sans) }
h2, h3, p { margin: 0 }
