main {
  display: grid;
  grid-template-columns: minmax(0, 1fr);
  gap: 0.75rem;
  max-width: 82rem;
  margin-inline: auto;
  padding: 1rem clamp(0.75rem, 2vw, 1.5rem) 3rem;
}

.no-case { width: min(38rem, 100%); margin: 3rem auto }

@media print { main { display: block; padding: 0 } }
