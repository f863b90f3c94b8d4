.story {
  display: grid;
  grid-template: "slot headline votes" auto "slot body votes" 1fr / auto minmax(0, 1fr) auto;
  gap: .25rem 0;
  margin: 0;
  padding: 1rem .25rem;
  border-top: 1px solid var(--border);
  overflow-wrap: anywhere;
  scroll-margin-top: 5rem;
}

.story:target { background: color-mix(in oklab, var(--primary-text) 6%, transparent) }
.story > .slot { grid-area: slot; margin-inline-end: .875rem }

h3 { grid-area: headline; margin: .2rem 0 0; font: 700 1.25rem/1.25 var(--font-heading); text-wrap: pretty }
.skipped h3 { color: var(--muted-foreground) }

.story-body { display: grid; grid-area: body; gap: .5rem; align-content: start }
.story-body > * { margin: 0 }
.summary { color: var(--muted-foreground) }

.byline {
  display: flex;
  flex-wrap: wrap;
  align-items: center;
  gap: .25rem .75rem;
  color: var(--muted-foreground);
  font-size: .8125rem;
}

.byline :global(button) { color: inherit; font-size: inherit }
.source { display: inline-flex; align-items: center; gap: .25rem; color: var(--foreground); font-weight: 600 }

.earlier { padding: 0; border: 0; font-size: .8125rem }
.earlier summary { width: fit-content; min-height: 0; padding: 0; color: var(--primary-text) }
.earlier div + div { margin-top: .5rem }
.earlier p { margin: .25rem 0 0 }

@media (max-width: 40rem) {
  .story { grid-template-areas: "slot headline votes" "body body body"; row-gap: .5rem }
  h3 { font-size: 1.125rem }
}
