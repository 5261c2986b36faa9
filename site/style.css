@import "stet/look";

@palette { color: #f0a848; gray: warm }

:root {
  --font-heading: "Iowan Old Style", "Palatino Linotype", Palatino, Georgia, "DejaVu Serif", serif;
  --radius: 10px;
  --night: #1d1618;
  --well: #2b2123;
  --target: #6fe0c0;
  --attempt: #fff3df;
  --short: #f5bd5f;
  --over: #ff8585;

  --blurp-margin: 4px;
  --chart-height: clamp(80px, 15vh, 170px);
}

body, .app { background: var(--night); }

/* A lid that's dropped slides home from wherever it is, which mustn't stretch the page. */
.app { display: grid; grid-template-columns: clamp(300px, 32vw, 640px) minmax(0, 1fr); overflow: clip; }

@media (width < 1000px) {
  .app { grid-template-columns: minmax(0, 1fr); }
}

/* The charts and every lid share these columns, so that a band can be added up by looking down.
   src/rack.css works out the gutter, since it's the room that a lid's controls take. */
.ledger { display: grid; grid-template-columns: var(--gutter) minmax(0, 1fr); }
.blurps { display: grid; grid-auto-flow: column; grid-auto-columns: minmax(0, 1fr); }
.blurps > * { margin-inline: var(--blurp-margin); }

.digits {
  display: grid;
  grid-template-columns: repeat(8, minmax(0, 1fr));
  justify-items: center;
  font-size: min(0.8rem, 12cqw);
  font-weight: 600;
  white-space: nowrap;
}

@media (width < 700px) {
  :root { --chart-height: 80px; --blurp-margin: 2px; }
  .ledger { grid-template-columns: minmax(0, 1fr); gap: 6px; }
}

@media (prefers-reduced-motion: reduce) {
  * { animation: none !important; transition: none !important; }
}
