.people { display: grid; gap: 0.5rem; outline: none }
.people > button { justify-self: start }

.person {
  display: grid;
  grid-template-columns: minmax(3.5rem, auto) minmax(0, 4fr) minmax(0, 5fr) auto 4rem;
  align-items: center;
  gap: 0.4rem 0.5rem;
}

.label { font: 700 1rem var(--font-serif); color: var(--primary-text) }
.minor { display: flex; align-items: center; gap: 0.35rem; margin: 0; font-weight: 400 }
.guardian { grid-column: 2 / 4 }
.tools { grid-area: 1 / 5; display: flex }

@media (width < 40rem) {
  .person { grid-template-columns: minmax(2rem, auto) minmax(0, 1fr) 4rem; margin-bottom: 0.5rem }
  .particulars, .minor, .guardian { grid-column: 2 / 4 }
  .tools { grid-area: 1 / 3 }
}
