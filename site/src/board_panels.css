.panel { display: grid; gap: .75rem; padding: 1rem }
.panel > * { margin: 0 }
.panel > header { display: flex; align-items: center; justify-content: space-between; gap: .5rem }
.panel h2 { font-size: 1.125rem }

.limits { display: grid; grid-template-columns: repeat(3, 1fr); margin: 0 }
.limits dt { color: var(--muted-foreground); font-size: .8125rem; font-weight: 400 }
.limits dd { margin: 0; font: 700 1.75rem/1.2 var(--font-heading) }
.panel h3 { margin-bottom: .25rem; color: var(--muted-foreground); font: 400 .8125rem var(--font-sans) }
.panel ol, .panel ul { margin: 0; padding: 0; list-style: none }
.panel li { margin: 0 }
.method { color: var(--muted-foreground); font-size: .875rem }
.method strong { color: var(--foreground) }
.forecast { color: var(--muted-foreground); font-size: .875rem }

.miniature { display: grid; gap: 2px }

.miniature li {
  display: flex;
  align-items: baseline;
  gap: .5rem;
  margin-inline: -.5rem;
  padding: .375rem .5rem;
  border-radius: var(--radius);
  transition: background-color .15s;
}

.miniature a { color: inherit; font: 600 .9375rem/1.3 var(--font-heading); text-decoration: none; overflow-wrap: anywhere }
.miniature .marked { background: color-mix(in oklab, var(--primary-text) 14%, transparent) }

.vacancy {
  padding: .5rem .75rem;
  border: 1px dashed var(--input);
  border-radius: var(--radius);
  color: var(--muted-foreground);
  font-size: .875rem;
}

.shares li { display: grid; grid-template-columns: 1fr 5rem auto; align-items: center; gap: .75rem; padding-block: .125rem; font-size: .875rem }
.shares .name { overflow-wrap: anywhere }
.shares .number { color: var(--muted-foreground) }
.shares .full .number { color: var(--primary-text) }
.pips { display: flex; gap: 2px }
.pips span { flex: 1; height: .5rem; border-radius: 2px; background: var(--border) }
.pips .taken { background: var(--foreground) }
.full .pips .taken { background: var(--primary-text) }

/* The miniature stays in view, since it marks what crowded out the story under the pointer. */
@media (min-width: 60rem) {
  .page-panel { position: sticky; top: 4.5rem; max-height: calc(100dvh - 5.5rem); overflow-y: auto }
}
