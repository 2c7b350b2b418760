.note-dialog { width: min(50rem, 100vw - 1rem); max-width: none }

.note {
  margin-top: 0.75rem;
  padding: clamp(1rem, 4vw, 2rem);
  border: 1px solid var(--paper-edge);
  background: var(--paper);
  font: 1rem / 1.45 var(--font-serif);
  overflow-wrap: anywhere;
}

p { margin: 0.9rem 0 0; color: var(--foreground) }
.align-center { margin-top: 0.25rem; text-align: center }
.detail { margin: 0.2rem 0 0 1.5rem }
.red { font-style: italic; color: var(--red-ink) }

@media print { .note { padding: 0; border: 0; background: none; font-size: 12pt } }
