.edition-cards {
  display: grid;
  grid-template-columns: repeat(auto-fill, minmax(min(21rem, 100%), 1fr));
  gap: 1rem;
  padding: 0;
  list-style: none;
}

.edition-card { position: relative; display: grid; gap: .5rem; justify-items: start; margin: 0 }
.edition-card h3 { font: 700 1.5rem/1.2 var(--font-heading) }
.edition-card:hover { border-color: var(--primary) }

/* The title's link covers the whole card. */
.edition-card a { color: inherit; text-decoration: none }
.edition-card a::after { content: ""; position: absolute; inset: 0 }
.edition-card > * { margin: 0 }
.edition-card .row { justify-self: stretch; margin-top: .5rem }
.invitation { display: inline-flex; align-items: center; gap: .25rem; color: var(--primary-text); font-weight: 500 }
