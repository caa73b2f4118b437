.timeline { --names: 21rem; position: relative; padding-block: 1.75rem 1.5rem; overflow: hidden }
.ruler {
  position: absolute;
  inset: 0 0 0 var(--names);
  font-size: .8rem;
  color: var(--muted-foreground);
}
.month {
  position: absolute;
  inset-block: 0 1.5rem;
  padding-left: .375rem;
  border-left: 1px solid var(--border);
}
.past {
  position: absolute;
  inset-block: 1.75rem 0;
  border-right: 2px solid var(--foreground);
  background: color-mix(in srgb, var(--foreground) 4%, transparent);
}
.past span {
  position: absolute;
  bottom: 0;
  left: calc(100% + .5rem);
  color: var(--foreground);
  font-weight: 600;
}

ol {
  position: relative;
  margin: 0;
  padding: 0;
  list-style: none;
  border-bottom: 1px solid var(--border);
}
li {
  display: grid;
  grid-template-columns: var(--names) 1fr;
  margin: 0;
  border-top: 1px solid var(--border);
}
.name { padding: .5rem 1rem .5rem 0; overflow-wrap: anywhere }
.name > div { display: flex; align-items: start; justify-content: space-between; gap: .5rem }
.name a { color: inherit; font-weight: 500; text-decoration: none }
.name a:hover { text-decoration: underline }

.track { position: relative; min-height: 2rem }
.bar, .overrun {
  position: absolute;
  top: calc(50% - .55rem);
  height: 1.1rem;
  min-width: 3px;
  border-radius: 3px;
}
.mark { position: absolute; top: 50%; display: grid; translate: -50% -50% }
.safe-day {
  width: .75rem;
  height: .75rem;
  border-radius: 50%;
  background: var(--warning-mark);
  box-shadow: 0 0 0 2px var(--background);
  print-color-adjust: exact;
}

@media (width < 48rem) {
  .timeline { --names: 0rem }
  li { grid-template-columns: 1fr }
  .name { padding: .5rem 0 .125rem; background: var(--background) }
}
