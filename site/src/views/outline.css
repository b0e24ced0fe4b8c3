.outline { padding: 0.75rem; container-type: inline-size }

.outline-head {
  display: grid;
  grid-template-columns: 1fr 3.5rem 6rem;
  margin-bottom: 0.25rem;
  padding: 0 0.5rem 0.5rem;
  border-bottom: 1px solid var(--border);
  color: var(--muted-foreground);
  font-size: 0.75rem;
}
.outline-head span + span { text-align: end }

.member { display: flex; flex: 1; align-items: center; gap: 0.5rem; min-width: 0 }
.who { display: flex; flex: 1; align-items: baseline; gap: 0 0.5rem; min-width: 0 }
.who > * { overflow: hidden; text-overflow: ellipsis; white-space: nowrap }
.who b { font-weight: 600 }
.who small { flex: 1 1 0; color: var(--muted-foreground); font-size: 0.75rem }
.who .via { color: var(--tone); font-weight: 600 }

.turn {
  display: grid;
  flex: none;
  place-items: center;
  width: 1.35rem;
  height: 1.35rem;
  border-radius: 50%;
  background: color-mix(in srgb, var(--tone) 15%, transparent);
  color: var(--tone);
  font-size: 0.75rem;
  font-weight: 700;
}
.starts .turn { background: var(--tone); color: var(--card) }

.load, .arrival { flex: none; font-size: 0.8125rem; font-variant-numeric: tabular-nums; text-align: end }
.load { color: var(--muted-foreground) }
.arrival { min-width: 5.5rem; color: var(--tone); font-weight: 600 }
.unreachable b { color: var(--tone); text-decoration: line-through }

header { display: flex; align-items: center; justify-content: space-between; gap: 0.5rem; padding: 0 0.25rem 0.625rem 0.5rem }

/* A narrow outline keeps its room for names and times. The rest is in a member's details. */
@container (max-width: 25rem) {
  .load, .who small, .outline-head span:nth-child(2) { display: none }
  .outline-head { grid-template-columns: 1fr auto }
  .arrival { min-width: 0 }
}
