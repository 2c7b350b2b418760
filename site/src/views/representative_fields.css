.on-record { display: grid; grid-template-columns: minmax(0, 1fr); gap: 0.35rem }
.on-record label, .namesakes { margin: 0 }
