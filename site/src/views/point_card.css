.point {
  --ink: var(--red-ink);
  display: grid;
  gap: 0.5rem;
  padding: 0.75rem 1rem;
  border: 1px solid var(--border);
  border-radius: var(--radius);
  background: var(--card);
  overflow-wrap: anywhere;
}

.point[data-verdict="queried"] { --ink: var(--amber-ink) }

h3, p, ul, li { margin: 0 }
header, footer { display: flex; flex-wrap: wrap; align-items: baseline; justify-content: space-between; gap: 0.25rem 1rem }
h3 button { font: 700 1.05rem var(--font-serif); color: var(--ink); text-align: start; white-space: normal; cursor: pointer }
h3 button:hover { text-decoration: underline }
small { color: var(--muted-foreground) }

.covered { display: flex; flex-wrap: wrap; gap: 0.25rem; padding: 0; list-style: none }

.covered li {
  min-width: 1.75rem;
  padding: 0.1rem 0.45rem;
  border-radius: 4px;
  font: 700 0.9rem var(--font-serif);
  text-align: center;
  color: var(--green-ink);
  background: var(--green-wash);
}

.covered li:not([data-standing="on_record"]) {
  color: var(--red-ink);
  background: var(--red-wash);
  text-decoration: line-through;
}

.reasons { display: grid; gap: 0.2rem; padding-inline-start: 1.1rem }
.reasons li:only-child { margin-inline-start: -1.1rem; list-style: none }

footer { padding-top: 0.5rem; border-top: 1px solid var(--border) }
footer p { flex: 1 1 14rem }
