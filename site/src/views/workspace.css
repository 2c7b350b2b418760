@media screen {
  .case { display: flex; flex-wrap: wrap; align-items: baseline; gap: 0.1rem 0.6rem; margin: 0 }
}

.case { overflow-wrap: anywhere; color: var(--muted-foreground) }
.case b { font: 700 1rem var(--font-serif); color: var(--foreground) }
