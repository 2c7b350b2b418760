/* At the foot of the window, it moves nothing that's being typed in. */
.unsaved {
  position: sticky;
  bottom: 0;
  z-index: 3;
  display: flex;
  flex-wrap: wrap;
  align-items: center;
  justify-content: center;
  gap: 0.5rem 1rem;
  padding: 0.75rem 1rem;
  border-top: 2px solid var(--red-ink);
  background: var(--red-wash);
}

p { margin: 0 }

@media print { .unsaved { display: none } }
