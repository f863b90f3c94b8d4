.reader { max-width: 72rem; margin-inline: auto; padding: 0 clamp(1rem, 4vw, 2rem) 2rem }
.reader main { padding: 0 }
.empty { margin-top: 2rem }

nav { display: flex; flex-wrap: wrap; gap: .5rem clamp(.875rem, 4vw, 1.5rem); padding-block: 1.25rem }
nav a { display: inline-flex; align-items: center; gap: .375rem; color: var(--muted-foreground); text-decoration: none }
nav a:hover { color: var(--primary-text) }

.archived { display: grid; gap: .5rem 2rem; margin: 0; padding-block: 1.5rem; border-bottom: 1px solid var(--border) }
.archived h2 { margin: .25rem 0 0; font-size: 1rem }
.archived ul { margin: 0; padding: 0; list-style: none; font: 1.0625rem/1.4 var(--font-heading); overflow-wrap: anywhere }
.archived li:first-child { margin-bottom: .375rem; font-size: 1.5rem; font-weight: 700; line-height: 1.2 }
.amended { margin: .25rem 0 0; color: var(--primary-text); font: italic .9375rem var(--font-heading) }
.listed-note h3 { margin: 0 0 .375rem; font: 700 1.25rem/1.25 var(--font-heading); overflow-wrap: anywhere }

@media (min-width: 48rem) {
  .archived { grid-template-columns: 16rem 1fr }
}
