.votes {
  display: grid;
  grid-area: votes;
  place-content: center;
  justify-items: center;
  gap: 0;
  width: 4.5rem;
  height: 4rem;
  margin: 0 0 0 1rem;
  padding: 0;
}

.votes small { display: flex; align-items: center; gap: .125rem; color: inherit; font-size: .75rem }
.tally { font: 700 1.5rem/1.1 var(--font-heading) }

.votes[aria-pressed=true] {
  border-color: var(--primary-text);
  background: color-mix(in oklab, var(--primary-text) 10%, var(--background));
  color: var(--primary-text);
}
