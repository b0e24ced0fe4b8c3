header { display: flex; align-items: center; gap: 0.625rem }
header div { flex: 1; min-width: 0 }
section { display: grid; gap: 0.375rem }
h2 { margin: 0; font-size: 1.25rem; line-height: 1.15 }
h3 { margin: 0; font: 600 0.875rem var(--font-sans) }

.story { margin: 0 0 0.25rem; color: var(--tone); font-weight: 600 }

.facts { display: grid; grid-template-columns: auto 1fr; align-items: baseline; gap: 0.25rem 1rem; margin: 0 }
.facts dt { color: var(--muted-foreground); font-weight: 400 }
.facts dt, .facts dd { margin: 0 }

.their-calls { display: grid; gap: 0.25rem; margin: 0; padding: 0 }
.their-calls li { display: flex; gap: 1rem; margin: 0 }
.their-calls time { flex: none; min-width: 3.6rem; color: var(--tone); font-weight: 600 }

footer { display: flex; flex-wrap: wrap; gap: 0.375rem; padding-top: 0.75rem; border-top: 1px solid var(--border) }
