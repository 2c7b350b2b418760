.kinds { display: grid; grid-template-columns: repeat(3, 1fr); gap: 0.4rem }

@media (width < 40rem) { .kinds { grid-template-columns: 1fr 1fr } }

.kinds label {
  position: relative;
  display: flex;
  align-items: center;
  gap: 0.5rem;
  margin: 0;
  padding: 0.55rem 0.7rem;
  border: 1px solid var(--border);
  border-radius: var(--radius);
  cursor: pointer;
}

/* The whole card is the radio button. */
.kinds input { position: absolute; inset: 0; width: 100%; height: 100%; margin: 0; opacity: 0; cursor: inherit }
.kinds label:has(:checked) { border-color: var(--green-ink); background: var(--green-wash) }
.kinds label:has(:focus-visible) { outline: 2px solid var(--ring); outline-offset: 1px }
