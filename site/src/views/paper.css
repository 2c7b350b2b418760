.paper {
  padding: 1.75rem 1.5rem 1.5rem 3.75rem;
  border: 1px solid var(--paper-edge);
  border-radius: 2px;
  font-family: var(--font-serif);
  font-size: 1rem;
  line-height: 1.4;
  overflow-wrap: anywhere;
  box-shadow: var(--paper-shadow);

  /* The double rule down the margin of ledger paper. */
  --rule: color-mix(in srgb, var(--red-ink) 40%, transparent);
  background:
    linear-gradient(90deg, var(--rule) 1px, transparent 1px 3px, var(--rule) 3px) 2.25rem 0 / 4px 100%
      no-repeat,
    var(--paper);
}

p, h2, ol { margin: 0; padding: 0 }

header { display: grid; gap: 0.2rem; margin-bottom: 1rem; text-align: center }
.court { font-weight: 700; text-wrap: balance }
.as-on { font-style: italic }

h2 {
  margin-top: 0.5rem;
  font-size: 1rem;
  letter-spacing: 0.08em;
  text-transform: uppercase;
  text-decoration: underline;
  text-underline-offset: 0.25em;
}

ol { list-style: none }
li { display: flex; gap: 0.5rem; margin-block: 0; padding-block: 0.2rem; break-inside: avoid }
li > div { flex: 1; min-width: 0 }
.label { min-width: 1rem; font-weight: 700; white-space: nowrap }
.remark { font-size: 0.875rem; font-style: italic; color: var(--red-ink) }

li:not([data-standing="on_record"]) .who { color: var(--muted-foreground) }
li:not([data-standing="on_record"]) .label { color: var(--red-ink) }
li[data-standing="struck_out"] .who { text-decoration: line-through var(--red-ink) }

.buttons { margin-block: -0.25rem; font: var(--font-size) var(--font-sans) }

@media (hover: hover) {
  li:hover { background: color-mix(in srgb, var(--paper-edge) 35%, transparent) }
  li:not(:hover, :focus-within) .buttons > :global(button) { opacity: 0.4 }
}

.title { font-weight: 700; text-align: end }
.versus { margin-block: 0.25rem 0.5rem; font-style: italic; text-align: center }

@media (width < 40rem) {
  .paper { padding: 1.25rem 0.5rem 1rem 1.5rem; background-position-x: 0.6rem }
}

@media print {
  .paper { padding: 0; border: 0; background: none; box-shadow: none; font-size: 12pt }
}
