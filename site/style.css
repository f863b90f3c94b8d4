@import "stet/look";

/* An editor's red pencil, on warm newsprint. */
@palette { color: #a3301f; gray: warm; buttons: ink }

:root {
  --font-heading: "Iowan Old Style", Charter, Georgia, "Liberation Serif", serif;
  --radius: 6px;
}

.brand { font-family: var(--font-heading); font-size: 1.25rem }
.account-link { display: flex; align-items: center; gap: .5rem; color: inherit; text-decoration: none }
.wide-dialog { width: 36rem }
.short-form { max-width: 28rem }
dialog { overflow-wrap: anywhere }

.field-row {
  display: grid;
  grid-template-columns: repeat(auto-fit, minmax(8.5rem, 1fr));
  gap: 1rem;
  align-items: start;
}

.hint { margin: -.5rem 0 0; color: var(--muted-foreground); font-size: .8125rem }

/* In a form's question about a clash, the other person's text may leave a direction mark open. So
   catalogs/en.json puts that text last, and this ends its paragraph before the buttons. */
.field-error > span { display: block }

/* The number of a story's slot on the page. */
.slot {
  display: inline-grid;
  flex: none;
  place-items: center;
  width: 2rem;
  height: 2rem;
  border-radius: 50%;
  background: var(--foreground);
  color: var(--background);
  font: 700 1rem/1 var(--font-sans);
}

.slot.small { width: 1.25rem; height: 1.25rem; font-size: .6875rem }
.slot.none { border: 1px dashed var(--input); background: none; color: var(--muted-foreground) }

/* Signing in */

.sign-in { width: 100%; max-width: 24rem; margin-inline: auto }
.back-to-paper { display: block; width: fit-content; margin-inline: auto }
.signed-out { visibility: hidden }
.sign-in-again { width: 26rem; border: 0; background: none; box-shadow: none }
.sign-in-again[open] { display: grid; gap: 1rem }
.sign-in-again > .row { order: -1 }
.sign-in-again::backdrop { background: var(--background) }
