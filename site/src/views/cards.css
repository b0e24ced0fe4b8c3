.card-tools { display: flex; flex-wrap: wrap; align-items: center; gap: 0.5rem 0.75rem; margin-bottom: 1rem }
.card-tools select { width: auto; max-width: 100%; background-color: var(--card) }
.cards { columns: 17.5rem; column-gap: 0.75rem }

.calling-card {
  display: grid;
  gap: 0.375rem;
  margin: 0 0 0.75rem;
  padding: 0.875rem;
  border: 1px dashed var(--muted-foreground);
  border-radius: 10px;
  background: var(--card);
  font-size: 0.8125rem;
  line-height: 1.3;
  break-inside: avoid;
  overflow-wrap: anywhere;
}

header { padding-bottom: 0.5rem; border-bottom: 2px solid var(--green) }
h2, p, li { margin: 0 }
h2 { font: 600 1.3rem var(--font-heading) }
h3 { margin: 0.25rem 0 0; color: var(--green); font: 700 0.75rem var(--font-sans) }
ol, ul { display: grid; gap: 0.375rem; margin: 0; padding-left: 1.4rem }
ol li::marker { font-weight: 700 }
ul { list-style: none }
.expected { padding-left: 0 }

small, footer { display: block; color: var(--muted-foreground); font-size: 0.72rem; line-height: 1.3 }
.contact { display: flex; flex-wrap: wrap; justify-content: space-between; gap: 0 0.5rem }
.phone { display: inline-block }
.duty, .fallback { color: var(--amber) }
.gap { color: var(--red); font-size: 0.75rem }

@media print {
  .card-tools { display: none }
  .cards { max-width: 180mm; columns: 2; column-gap: 4mm }
}
