.verdict { font: 600 1.35rem/1.3 var(--font-heading) }
.steps-caption { max-width: none }

/* Each step is a raised dot on a line, which runs down the side on a phone. */
.steps { display: flex; margin: .75rem 0 0; padding: 0; list-style: none }
.steps li {
  position: relative;
  flex: 1;
  display: grid;
  align-content: start;
  gap: .125rem;
  padding: 1rem 1.5rem 0 0;
  border-top: 2px solid var(--border);
}
.steps li:last-child { border-color: transparent }
.steps li::before {
  content: "";
  position: absolute;
  top: -7px;
  left: 0;
  width: 12px;
  height: 12px;
  border-radius: 50%;
  background: var(--primary-text);
}
.steps strong { font-size: 1.05rem }
.steps small { color: var(--muted-foreground) }
.steps small::first-letter { text-transform: uppercase }

@media (width < 44rem) {
  .steps { flex-direction: column }
  .steps li { padding: 0 0 1rem 1.25rem; border-top: 0; border-left: 2px solid var(--border) }
  .steps li::before { top: 0; left: -7px }
  .steps li > :first-child { margin-top: -.3rem }
}
