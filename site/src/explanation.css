.explanation {
  display: grid;
  gap: .625rem;
  padding: .75rem .875rem;
  border-radius: var(--radius);
  background: var(--muted);
  font-size: .875rem;
}

.explanation p { margin: 0 }
.reason, .rivals { display: grid; gap: .25rem }
.rivals { margin: 0; padding: 0; list-style: none }
.rivals li { display: flex; align-items: baseline; gap: .5rem; margin: 0 }
.rivals a { color: inherit; text-decoration-color: var(--border) }
.rivals small { color: var(--muted-foreground); white-space: nowrap }

details { margin: 0; padding: 0; border: 0 }
details .rivals { margin-top: .25rem }
summary { width: fit-content; min-height: 0; padding: 0; color: var(--muted-foreground); font-weight: 400 }

.shortfall { color: var(--primary-text); font-weight: 500 }
