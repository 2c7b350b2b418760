.orders { margin: 0; padding: 0; list-style: none; outline: none }
li, p { margin: 0 }

.order { position: relative; display: flex; align-items: start; gap: 0.75rem; padding-bottom: 1rem }

/* The thread that runs from each order's symbol down to the next. */
.order:not(:last-child)::before {
  content: "";
  position: absolute;
  inset-block: 2rem 0;
  inset-inline-start: 1rem;
  border-inline-start: 1px solid var(--border);
}

.symbol {
  flex: none;
  display: grid;
  place-items: center;
  width: 2rem;
  height: 2rem;
  border-radius: 50%;
  color: var(--green-ink);
  background: var(--green-wash);
}

.order:is([data-kind="substitution"], [data-kind="death"], [data-kind="closing"], [data-kind="striking_out"]) .symbol {
  color: var(--red-ink);
  background: var(--red-wash);
}

.words { flex: 1; min-width: 0; overflow-wrap: anywhere }
.caption { display: flex; flex-wrap: wrap; align-items: baseline; gap: 0 0.6rem }
.caption .link { font-variant-numeric: tabular-nums }
.note { font-size: 0.85em; color: var(--muted-foreground) }

.later .words, .cancelled .words { color: var(--muted-foreground) }
.cancelled b, .cancelled .summary { text-decoration: line-through }

.orders .order:is(.later, .cancelled) .symbol {
  color: var(--muted-foreground);
  background: var(--muted);
}

.divider {
  margin-bottom: 1rem;
  padding-top: 0.35rem;
  border-top: 1px dashed var(--red-ink);
  font-size: 0.85em;
  color: var(--red-ink);
}
