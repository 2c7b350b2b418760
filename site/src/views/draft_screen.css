@media screen and (width >= 56rem) {
  .pinned { position: sticky; top: 0.5rem }
}

.editor {
  max-height: calc(100dvh - 7rem);
  overflow: auto;
  border: 1px solid var(--paper-edge);
  border-radius: 2px;
  background: var(--paper);
  box-shadow: var(--paper-shadow);
}

.editor:focus-within { outline: 2px solid var(--ring) }

.layers { position: relative }

/* Both layers have to wrap at the same places. */
.marked, textarea {
  box-sizing: border-box;
  width: 100%;
  min-height: 24rem;
  margin: 0;
  padding: 1.5rem;
  border: 0;
  font: 1rem / 1.65 var(--font-serif);
  font-kerning: none;
  font-variant-ligatures: none;
  letter-spacing: normal;
  white-space: pre-wrap;
  overflow-wrap: anywhere;
}

textarea {
  position: absolute;
  inset: 0;
  height: 100%;
  max-height: none;
  max-width: none;
  field-sizing: fixed;
  overflow: hidden;
  resize: none;
  outline: none;
  box-shadow: none;
  background: none;
  color: transparent;
  caret-color: var(--foreground);
}

textarea::selection { color: transparent; background: color-mix(in srgb, var(--ring) 30%, transparent) }

mark {
  padding: 0;
  border-radius: 2px;
  color: inherit;
  text-decoration: underline 1.5px;
  text-underline-offset: 0.25em;
  scroll-margin: 5rem;
}

mark[data-verdict="flagged"] { background: var(--red-wash); text-decoration: underline wavy 1px var(--red-ink) }
mark[data-verdict="queried"] { background: var(--amber-wash); text-decoration: underline dashed var(--amber-ink) }
mark[data-verdict="clear"] { background: var(--green-wash); text-decoration: none }

.legend { display: flex; flex-wrap: wrap; gap: 0.35rem 0.6rem; margin: 0; font-size: 0.8rem; color: var(--muted-foreground) }
.legend mark { padding-inline: 0.3rem; color: var(--foreground) }

.tally, .alert { margin: 0 }

@media print { .editor { max-height: none } }
