@import "stet/look";

@palette { color: #27488f; gray: warm }

:root {
  --font-heading: Charter, "Bitstream Charter", "Iowan Old Style", Georgia, serif;
  --font-size: 15px;
}

.alert > p, p.alert { max-width: none }
.alert:has(> p + p), .alert:has(> p + button) { flex-direction: column; gap: .25rem }
.columns { --column-width: 22rem }
header > label { margin-inline-end: .75rem }
.list > li:has(> .avatar) { gap: .75rem; align-items: center }
.list small { white-space: normal }
.brand { white-space: nowrap }
.account-link {
  display: flex;
  align-items: center;
  gap: .5rem;
  color: inherit;
  text-decoration: none;
}

/* On a tablet the links are still in the top bar, which has no room for these. */
@media (48rem < width < 66rem) {
  .account-link > .wide-only, .shell > header nav svg { display: none }
}

/* Signing in */
.doorway { padding-top: 12vh }
.error-page { max-width: 30rem; margin-inline: auto; padding: 12vh 1rem 1rem }
.braille circle { fill: var(--border) }
.braille .raised { fill: var(--primary-text) }
.sign-in { width: 100%; max-width: 24rem; margin-inline: auto }
.signed-out { visibility: hidden }
.sign-in-again { width: 26rem; border: 0; background: none; box-shadow: none }
.sign-in-again[open] { display: grid; gap: 1rem }
.sign-in-again > .row { order: -1 }
.sign-in-again::backdrop { background: var(--background) }

/* Forms */
.form-dialog { width: 34rem }
.form-dialog > hgroup { margin-bottom: 1rem }
.choices { display: flex; flex-wrap: wrap; gap: .5rem .875rem }
form > [role=status]:empty { position: absolute }
.field-pair {
  display: grid;
  grid-template-columns: repeat(auto-fit, minmax(12rem, 1fr));
  gap: 1rem;
}

/* The warning, which is drawn above any buttons that it follows */
footer:has(+ #late-warning), #late-warning ~ * { order: 1 }
#late-warning { scroll-margin-top: .5rem }
#late-warning button { align-self: start; margin-top: .25rem }

/* Ready days */
.ready-days { margin: 0 }
.delivery .ready-days { max-width: none }
.delivery .ready-days > span { display: block; font: 600 1.35rem/1.3 var(--font-heading) }

/* Text that people typed */
.note { white-space: pre-line; overflow-wrap: anywhere }
.facts { display: grid; grid-template-columns: auto 1fr; align-items: baseline; gap: .5rem 1.25rem }
.facts dt { color: var(--muted-foreground) }
.facts dd { margin: 0; overflow-wrap: anywhere }

/* Work on a chart. Likely work is striped, so that color isn't the only difference. */
.confirmed-work, .likely-work, .late-work { print-color-adjust: exact }
.confirmed-work { background: var(--primary-text) }
.likely-work {
  background: repeating-linear-gradient(135deg, var(--primary-text) 0 1.5px, var(--selected) 1.5px 5px);
  box-shadow: inset 0 0 0 1px var(--primary-text);
}
.late-work { background: var(--destructive) }
.legend {
  display: flex;
  flex-wrap: wrap;
  gap: .25rem 1.25rem;
  max-width: none;
  font-size: .85rem;
  color: var(--muted-foreground);
}
.legend > span { display: flex; align-items: center; gap: .375rem }
.swatch { width: 1.25rem; height: .75rem; border-radius: 2px }
