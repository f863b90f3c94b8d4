@import "stet/look";

/* An editor's red pencil, on warm newsprint. */
@palette { color: #a3301f; gray: warm; buttons: ink }

:root {
  --font-heading: "Iowan Old Style", Charter, Georgia, "Liberation Serif", serif;
  --radius: 6px;
}

.brand { font-family: var(--font-heading); font-size: 1.25rem }
.account-link { display: flex; align-items: center; gap: .5rem; color: inherit; text-decoration: none }
.wide-dialog { width: 36rem }
.short-form { max-width: 28rem }

.field-row {
  display: grid;
  grid-template-columns: repeat(auto-fit, minmax(8.5rem, 1fr));
  gap: 1rem;
  align-items: start;
}

/* Signing in */

.sign-in { width: 100%; max-width: 24rem; margin-inline: auto }
.signed-out { visibility: hidden }
.sign-in-again { width: 26rem; border: 0; background: none; box-shadow: none }
.sign-in-again[open] { display: grid; gap: 1rem }
.sign-in-again > .row { order: -1 }
.sign-in-again::backdrop { background: var(--background) }
fieldset[name=code] { display: contents }
