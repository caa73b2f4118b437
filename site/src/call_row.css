.call-row {
  --tone: var(--primary-text);
  --tone-soft: var(--selected);
  display: grid;
  grid-template-columns: auto minmax(0, 1.15fr) minmax(0, 1fr) auto;
  gap: .5rem 1.25rem;
  align-items: center;
  padding-block: .875rem;
}
.missed { --tone: var(--destructive); --tone-soft: var(--destructive-soft) }
.due_soon { --tone: var(--warning); --tone-soft: var(--warning-soft) }

.day-tile {
  display: grid;
  place-content: center;
  gap: 0;
  width: 3.75rem;
  height: 3.75rem;
  border-radius: var(--radius);
  background: var(--tone-soft);
  color: var(--tone);
  text-align: center;
}
.day-tile span {
  font-size: .7rem;
  font-weight: 600;
  letter-spacing: .08em;
  text-transform: uppercase;
}
.day-tile strong { font: 700 1.6rem/1 var(--font-heading) }

.about, .follow-up { display: grid; gap: .125rem; justify-items: start; overflow-wrap: anywhere }
h3, p { margin: 0 }
h3 { font: 600 1.05rem/1.3 var(--font-sans) }
h3 a { color: inherit; text-decoration: none }
h3 a:hover { text-decoration: underline }
.deadline { color: var(--tone); font-weight: 500 }
.muted { font-size: .85rem }
.contact { display: flex; flex-wrap: wrap; column-gap: .5rem }
.last-call {
  display: -webkit-box;
  -webkit-box-orient: vertical;
  -webkit-line-clamp: 2;
  overflow: hidden;
}
.buttons { display: flex; flex-flow: row wrap; gap: .25rem }

@media (width < 60rem) {
  .call-row { grid-template-columns: auto minmax(0, 1fr); column-gap: .875rem; align-items: start }
  .follow-up, .buttons { grid-column: 2 }
}

@media print {
  .buttons { display: none }
}
