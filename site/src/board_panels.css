.panel { display: grid; gap: .75rem; padding: 1rem }
.panel > header { display: flex; align-items: center; justify-content: space-between; gap: .5rem }
.panel h2 { font-size: 1.125rem }

.limits { display: grid; grid-template-columns: repeat(3, 1fr); margin: 0 }
.limits dt { color: var(--muted-foreground); font-size: .8125rem; font-weight: 400 }
.limits dd { margin: 0; font: 700 1.75rem/1.2 var(--font-heading) }
