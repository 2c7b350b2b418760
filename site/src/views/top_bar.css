.top-bar { display: flex; flex-wrap: wrap; align-items: center; gap: 0.5rem }

hgroup { flex: 1 1 12rem; display: grid; gap: 0; margin-inline-start: 0.25rem }
h1 { margin: 0; font-size: 1.3rem; line-height: 1.2; letter-spacing: 0 }
hgroup p { margin: 0; font-size: 0.85rem }

.cases { width: min(38rem, 100vw - 1rem); max-width: none }

@media print { .top-bar { display: none } }
