.remedies, ol { display: grid; gap: .5rem }
.remedies { padding-inline-start: .75rem; border-inline-start: 2px solid var(--primary-text); font-size: .875rem }
ol { margin: 0; padding: 0; list-style: none }
li, p { margin: 0 }

.remedy-status { flex: none; border: 1px solid; font-weight: 600 }
.signature { color: var(--muted-foreground); font-size: .8125rem }
.new-words span { color: var(--muted-foreground) }
.new-words bdi { font: 600 1em var(--font-heading) }
.outcome { color: var(--primary-text) }
