.masthead { display: block; margin: 0; text-align: center }
.masthead h1 { margin: 0; font: 700 clamp(2.25rem, 7vw, 4.5rem)/1.05 var(--font-heading); letter-spacing: -.025em }
.motto { max-width: none; margin: .375rem 0 1.25rem; color: var(--muted-foreground); font: italic 1.0625rem var(--font-heading) }

.dateline {
  display: flex;
  flex-wrap: wrap;
  justify-content: space-between;
  gap: .125rem 1.5rem;
  padding-block: .5rem;
  border-top: 3px double var(--foreground);
  border-bottom: 1px solid var(--foreground);
  font-size: .75rem;
  letter-spacing: .08em;
  text-transform: uppercase;
}

.top, .rest { display: grid; margin: 0 }

article {
  display: flex;
  flex-direction: column;
  gap: .5rem;
  min-width: 0;
  margin: 0;
  padding-block: 1.5rem;
  border-bottom: 1px solid var(--border);
  overflow-wrap: anywhere;
}

article > * { margin: 0 }
article h2 { font: 700 1.5rem/1.18 var(--font-heading); letter-spacing: -.01em }
article a { color: inherit; text-decoration: none }
article a:hover { text-decoration: underline; text-decoration-thickness: 1px }

.kicker { color: var(--primary-text); font-size: .75rem; font-weight: 700; letter-spacing: .1em; text-transform: uppercase }
.standfirst { font: 1.0625rem/1.5 var(--font-heading) }
.credit { display: flex; align-items: center; gap: .25rem; color: var(--muted-foreground); font-size: .8125rem }

.corrections { display: grid; gap: .375rem; padding: .625rem 0 0; border-top: 1px solid var(--border); list-style: none }
.corrections li { margin: 0 }
.retraction { display: grid; gap: .5rem; padding: 1rem; border: 1px solid var(--foreground) }
.retraction-title { margin: 0; font: 700 1.25rem/1.2 var(--font-heading) }
.note { margin: 0; font: italic .9375rem/1.45 var(--font-heading); overflow-wrap: anywhere }
.note strong { font-style: normal; font-weight: 700 }

.top article:first-child h2 { font-size: clamp(2rem, 5vw, 3.5rem); line-height: 1.06; letter-spacing: -.02em }
.top article:first-child .standfirst { font-size: clamp(1.125rem, 2vw, 1.375rem) }

.colophon, .withheld {
  max-width: none;
  margin: 1.5rem 0 0;
  color: var(--muted-foreground);
  font: italic 1rem/1.5 var(--font-heading);
  text-align: center;
}

.withheld { margin-top: .25rem; color: var(--foreground) }

@media (min-width: 48rem) {
  .top:has(article + article) { grid-template-columns: 2fr 1fr }
  .top article:first-child { grid-row: span 2; justify-content: center; gap: .875rem; padding: 2rem 2.5rem 2rem 0 }
  .top article:nth-child(2):last-child { grid-row: span 2 }
  .top article + article { padding-inline-start: 1.5rem; border-inline-start: 1px solid var(--border) }

  .rest { grid-template-columns: repeat(3, 1fr) }
  .rest article { padding-inline-end: 1.5rem }
  .rest article:not(:nth-child(3n + 1)) { padding-inline-start: 1.5rem; border-inline-start: 1px solid var(--border) }

  /* The last story takes whatever is left of its row. */
  .rest article:nth-child(3n + 1):last-child { grid-column: span 3 }
  .rest article:nth-child(3n + 2):last-child { grid-column: span 2 }
}
