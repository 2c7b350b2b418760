@import "stet/look";

@palette { color: #1f5c4a; gray: warm }

:root {
  --radius: 6px;
  --font-serif: "Bookman Old Style", "Iowan Old Style", Georgia, "Liberation Serif", serif;
  --font-heading: var(--font-serif);

  /* Pleadings are typed on pale green ledger paper, and amended in red ink. */
  --paper: light-dark(#f6f9ec, #1d241e);
  --paper-edge: light-dark(#d5dcc2, #354036);
  --paper-shadow: 0 1px 2px #0001, 0 8px 24px -12px #0004;
  --red-ink: light-dark(#b0281a, #ff9d8a);
  --red-wash: light-dark(#fbdcd5, #5a241c);
  --amber-ink: light-dark(#835400, #f2c261);
  --amber-wash: light-dark(#fcedc4, #4a3a12);
  --green-ink: light-dark(#1f6a4f, #86d3b2);
  --green-wash: light-dark(#d9eedf, #1d4234);
}

/* The look narrows paragraphs for reading, which would put centered ones off center. */
p { max-width: none }

/* A question about several names gives each a line. */
dialog.confirm p { white-space: pre-line }

/* Two columns, each under a bar with its title and its buttons. */
.spread { display: grid; grid-template-columns: minmax(0, 7fr) minmax(0, 5fr); gap: 2rem; align-items: start }
.spread.even { grid-template-columns: repeat(2, minmax(0, 1fr)) }
.spread > section { display: grid; gap: 0.75rem; grid-template-columns: minmax(0, 1fr) }

.bar { display: flex; flex-wrap: wrap; align-items: center; gap: 0.25rem; min-height: 2.25rem }
.bar h2 { margin: 0 auto 0 0; font-size: 1.15rem; letter-spacing: 0 }

/* Fields of a form, side by side where there's room. */
.pair { display: grid; grid-template-columns: repeat(auto-fill, minmax(min(16rem, 100%), 1fr)); gap: 0.75rem }

.pair.three { grid-template-columns: repeat(auto-fit, minmax(min(11rem, 100%), 1fr)) }

@media (width < 56rem) {
  .spread, .spread.even { grid-template-columns: minmax(0, 1fr) }
}

@media print {
  .spread, .spread > section { display: block }
  .bar, .screen-only, .spread > .screen-only { display: none }
}
