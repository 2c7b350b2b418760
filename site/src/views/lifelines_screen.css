.lifelines { --names: min(19rem, 42%); display: grid; gap: 0.5rem; print-color-adjust: exact }

p, h3, ol, li { margin: 0; padding: 0 }

.chart {
  position: relative;
  padding: 1.75rem 1.25rem 0.75rem;
  border: 1px solid var(--paper-edge);
  border-radius: 2px;
  background: var(--paper);
  box-shadow: var(--paper-shadow);
  font-family: var(--font-serif);
}

h3 { margin-block: 0.4rem 0.1rem; font: italic 400 0.95rem var(--font-serif); color: var(--muted-foreground) }
ol { list-style: none }
li { display: grid; grid-template-columns: var(--names) minmax(0, 1fr); height: 1.7rem }
.name { overflow: hidden; padding-inline-end: 0.75rem; line-height: 1.7rem; font-size: 0.95rem; text-overflow: ellipsis; white-space: nowrap }
.faded .name { color: var(--muted-foreground); opacity: 0.75 }
.faded .stretch { opacity: 0.35 }

.rows { position: relative }
.axis { position: absolute; inset: -1.25rem 0 0 var(--names); pointer-events: none }
.axis > span { position: absolute; inset-block: 0 }

.year {
  padding-inline-start: 0.25rem;
  border-inline-start: 1px solid var(--paper-edge);
  font: 0.75rem var(--font-sans);
  color: var(--muted-foreground);
}

.cursor { z-index: 2; border-inline-start: 2px solid var(--red-ink); translate: -1px 0 }

.track { position: relative }
.track > * { position: absolute; top: 50%; translate: 0 -50% }
.stretch { min-width: 3px; height: 10px; min-height: 0; padding: 0; border-radius: 1px; cursor: pointer; transition: opacity 0.2s }
.stretch:hover { scale: 1 1.4 }

.adult { background: var(--green-ink) }
.minor { background: light-dark(#d99a1b, #f2c261) }
.unrepresented { background: repeating-linear-gradient(120deg, var(--red-ink) 0 2px, transparent 2px 6px) }

.track > .branch { top: auto; bottom: 50%; translate: none; border-inline-start: 1px solid var(--green-ink) }

.end { z-index: 1; display: inline-block; width: 14px; height: 14px; pointer-events: none }
.track > .end { translate: -50% -50% }
.end.deceased { border: 3px solid var(--red-ink); border-radius: 50%; background: var(--paper) }
.end.closed { background: var(--red-ink) }

.end.struck_out {
  --stroke: transparent 40%, var(--red-ink) 42% 58%, transparent 60%;
  background: linear-gradient(45deg, var(--stroke)), linear-gradient(-45deg, var(--stroke));
}

.legend { display: flex; flex-wrap: wrap; gap: 0.35rem 1.25rem; font-size: 0.8rem; color: var(--muted-foreground) }
.legend span { display: flex; align-items: center; gap: 0.4rem }
.swatch { width: 1.5rem; height: 10px }

@media (width < 40rem) {
  .chart { padding-inline: 0.5rem 1rem }
  .year { font-size: 0.6rem; padding-inline-start: 1px }
}
