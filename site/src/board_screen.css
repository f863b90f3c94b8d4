header { justify-content: space-between }

.stages {
  display: flex;
  flex-wrap: wrap;
  gap: .25rem 1.25rem;
  margin: .5rem 0 0;
  padding: 0;
  list-style: none;
  color: var(--muted-foreground);
}

.stages li { display: flex; align-items: center; gap: .375rem; margin: 0 }
.stages [aria-current] { color: var(--primary-text); font-weight: 600 }

.withdrawals { display: grid; gap: .25rem; list-style: none; overflow-wrap: anywhere }
.withdrawals li { margin: 0 }

.board { display: grid; grid-template-columns: minmax(0, 1fr); gap: 2rem; align-items: start }
.board aside { display: grid; gap: 1rem; align-content: start; align-self: stretch }

@media (min-width: 60rem) {
  .board { grid-template-columns: minmax(0, 1fr) 21rem }
}
