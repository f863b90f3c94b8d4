.story {
  display: flex;
  gap: 1rem;
  align-items: start;
  margin: 0;
  padding: 1rem .25rem;
  border-top: 1px solid var(--border);
}

.story-body { display: grid; flex: 1; gap: .5rem; min-width: 0; overflow-wrap: anywhere }
.story h3 { font: 700 1.1875rem/1.25 var(--font-heading) }
.summary { color: var(--muted-foreground) }

.byline {
  display: flex;
  flex-wrap: wrap;
  align-items: center;
  gap: .25rem .75rem;
  color: var(--muted-foreground);
  font-size: .8125rem;
}

.byline button { color: inherit; font-size: inherit }
.source { display: inline-flex; align-items: center; gap: .25rem; color: var(--foreground); font-weight: 600 }

.earlier { padding: 0; border: 0; font-size: .8125rem }
.earlier summary { width: fit-content; min-height: 0; padding: 0; color: var(--primary-text) }
.earlier p { margin: .25rem 0 0 }
