ul { outline: none }
li { gap: 0.25rem }

.choice {
  flex: 1;
  display: grid;
  justify-content: start;
  gap: 0.1rem;
  min-width: 0;
  text-align: start;
  overflow-wrap: anywhere;
  cursor: pointer;
}

.choice small { color: var(--muted-foreground) }
.choice:hover b { color: var(--primary-text) }
