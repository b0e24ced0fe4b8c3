.masthead { display: flex; align-items: center; gap: 0.25rem; margin-bottom: 0.5rem }
.titles { flex: 1; min-width: 0; margin-inline: 0.25rem }

.logo {
  display: grid;
  flex: none;
  place-items: center;
  width: 2.75rem;
  height: 2.75rem;
  border-radius: 50% 50% 50% 12%;
  background: var(--green);
  color: var(--card);
  font-size: 1.25rem;
}

h1 {
  margin: 0 0.4rem;
  color: var(--green);
  font: 700 0.6875rem var(--font-sans);
  letter-spacing: 0.08em;
  text-transform: uppercase;
}

input {
  width: 100%;
  max-width: 40rem;
  padding: 0 0.35rem;
  background: none;
  box-shadow: none;
  font: 600 clamp(1.05rem, 3vw, 1.6rem) var(--font-heading);
  text-overflow: ellipsis;
}
input:not(:hover, :focus) { border-color: transparent }

@media (max-width: 30rem) {
  .logo { display: none }
}
