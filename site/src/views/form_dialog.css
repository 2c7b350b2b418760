.form-dialog { width: min(46rem, 100vw - 1rem); max-width: none; margin-top: 5vh; max-height: 90dvh; padding-bottom: 0 }

form { max-width: none }

/* The buttons, and any reason for a refusal, stay in sight however long the form is. */
footer {
  position: sticky;
  bottom: 0;
  flex-wrap: wrap;
  justify-content: end;
  padding-block: 0.75rem 1.25rem;
  background: var(--popover);
}

/* A field that's being typed in is scrolled clear of them. */
.form-dialog { scroll-padding-bottom: 6rem }

footer .alert { flex-basis: 100%; margin: 0 }
