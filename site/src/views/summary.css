.summary { display: flex; flex-wrap: wrap; align-items: end; gap: 0.75rem 3rem; padding-block: 0.5rem }
.settings { display: flex; gap: 0.75rem }
.settings input { width: 8.5rem; background: var(--card) }
.settings input[type=number] { width: 6.5rem }

dl { display: flex; flex-wrap: wrap; gap: 0.5rem clamp(1.25rem, 3vw, 2.5rem); margin: 0 }
dt, label { color: var(--muted-foreground); font-size: 0.8125rem; font-weight: 500 }
dd { margin: 0; color: var(--tone, var(--foreground)); font: 600 1.75rem/1.35 var(--font-heading) }
dd small { color: var(--muted-foreground); font: 0.875rem var(--font-sans) }

@media (max-width: 36rem) {
  dl { flex: 1 0 100%; flex-wrap: nowrap; justify-content: space-between; gap: 0.75rem }
  dt { font-size: 0.75rem; white-space: nowrap }
  dd { font-size: 1.35rem }
  dd small { display: block }
}
