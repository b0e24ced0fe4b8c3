.rescue { display: grid; gap: 0.375rem; margin: 0.375rem 0 0; padding: 0; list-style: none }

li {
  margin: 0;
  padding: 0.375rem 0.625rem;
  border-radius: 8px;
  background: color-mix(in srgb, var(--tone) 9%, transparent);
  font-size: 0.8125rem;
}

b { color: var(--tone) }
