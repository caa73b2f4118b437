.history { display: grid; gap: 1.1rem; padding: .5rem 0 0; list-style: none }
.history li { display: flex; gap: .75rem }
.history li > div { display: grid; gap: .125rem; min-width: 0 }
.history p { margin: 0 }
.event-icon {
  flex: none;
  display: grid;
  place-items: center;
  width: 2rem;
  height: 2rem;
  border-radius: 50%;
  background: var(--selected);
  color: var(--primary-text);
}
