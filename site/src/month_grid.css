.weekdays, .days {
  display: grid;
  grid-template-columns: repeat(7, minmax(0, 1fr));
  gap: .25rem;
  margin: 0;
  padding: 0;
  font-size: .8rem;
}
.weekdays { margin-bottom: -.5rem; color: var(--muted-foreground) }
.weekdays span { padding-left: .5rem }
.days li {
  position: relative;
  display: flex;
  flex-direction: column;
  gap: .3rem;
  min-height: 6rem;
  margin: 0;
  padding: .5rem;
  border: 1px solid var(--border);
  border-radius: var(--radius);
}
.days .off { border-color: transparent; background: var(--muted); color: var(--muted-foreground) }
.days [aria-current] { border-color: var(--foreground); box-shadow: 0 0 0 1px var(--foreground) }

.heading, .share { display: flex; justify-content: space-between; gap: .375rem }
.load { color: var(--muted-foreground) }
.closure { overflow-wrap: anywhere }
.meter {
  display: flex;
  gap: 1px;
  height: .5rem;
  border-radius: 2px;
  background: var(--secondary);
  overflow: hidden;
}
.share { line-height: 1.25; color: inherit; text-decoration: none }
.share:hover { text-decoration: underline }
.share > :first-child { min-width: 0; overflow-wrap: anywhere }

/* In the grid, only a screen reader needs each day's full name. */
@media (width >= 68rem) {
  .day-name { position: absolute; clip-path: inset(50%) }
}

/* A narrow screen gets a list of the days that have something on them. */
@media (width < 68rem) {
  .weekdays, .day-number, .days .idle { display: none }
  .days { display: flex; flex-direction: column; font-size: .9rem }
  .days li { min-height: 0 }
}
