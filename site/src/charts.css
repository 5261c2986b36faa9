.blurp {
  position: relative;
  display: grid;
  grid-template-columns: minmax(0, 1fr);
  align-content: space-between;
  margin-block: 0;
  border-radius: 12px;
  background: var(--well);
  outline: 2px solid transparent;
  transition: outline-color 0.15s, background 0.3s;
  container-type: inline-size;
}

.blurp.sounding { outline-color: var(--attempt); }
.hearing-target .sounding { outline-color: var(--target); }
.blurp.matched { background: #1c3a35; }

.compare { position: absolute; inset: 0; width: auto; height: auto; border-radius: inherit; background: none; cursor: pointer; }
.compare:hover { box-shadow: inset 0 0 0 1px #ffffff50; }

.whose {
  position: absolute;
  inset: auto 0 0;
  margin: 0;
  padding-block: 2px;
  border-radius: 0 0 12px 12px;
  background: var(--attempt);
  color: #2a1614;
  font-size: 0.75rem;
  font-weight: 700;
  text-align: center;
  white-space: nowrap;
}

.hearing-target .whose { background: var(--target); }

figcaption, .verdict {
  display: flex;
  align-items: baseline;
  justify-content: space-between;
  margin: 0;
  padding: 4px 10px;
  white-space: nowrap;
}

figcaption b { font: 700 1.6rem/1.2 var(--font-heading); color: var(--target); }
small { font-size: 0.75rem; color: var(--muted-foreground); }
q { font: italic 1rem/1.4 var(--font-heading); }
.matched .verdict * { color: var(--target); }

@container (width < 150px) {
  figcaption, .verdict { flex-direction: column; align-items: center; padding-inline: 0; }
}

svg { display: block; width: 100%; height: var(--chart-height); }
path { fill: none; vector-effect: non-scaling-stroke; transition: d 0.3s; }
.rule { stroke: #ffffff12; }
.target-area { fill: var(--target); opacity: 0.2; }
.target { stroke: var(--target); stroke-width: 2; }
.attempt { stroke: var(--attempt); stroke-width: 2.5; }

g, .to-cut { color: var(--target); }
.short { color: var(--short); }
.over { color: var(--over); }
.gap { stroke: currentColor; stroke-width: 3; }
.short .gap { stroke-width: 1.5; stroke-dasharray: 2 3; }
.dot { stroke: currentColor; stroke-width: 7; stroke-linecap: round; }
.off-chart { fill: currentColor; stroke: var(--well); stroke-width: 1; }

.to-cut { font-size: min(0.8rem, 6cqw); }

/* A number such as -13 is wider than a narrow chart's column, so neighbors may have to go on
   different lines. There's always room for those, so that the lids' rows don't jump. */
@container (width < 180px) {
  .to-cut {
    /* Numbers are kept 3px apart, but single digits always share a line, as they do on a rim. */
    --room: max(12.5cqw - 3px, 1ch);
    --over-one-line: max(var(--next-door) - var(--room), var(--next-chart) - var(--room) - 2 * var(--blurp-margin));
    --over-two-lines: calc(var(--next-but-one) - var(--room) - 12.5cqw);

    /* Each of these is a whole line if the numbers are over by any amount, and otherwise nothing. */
    --second-line: clamp(0px, var(--over-one-line) * 10000, 1lh);
    --third-line: 0px;

    box-sizing: content-box;
    height: 2lh;
    padding-top: 3px;
    align-items: start;
    font-size: min(0.8rem, 11cqw);
    line-height: 1.1;
  }

  .to-cut span {
    --of-two: 0;
    --of-three: 0;
    margin-top: calc(var(--of-two) * (var(--second-line) - var(--third-line)) + var(--of-three) * var(--third-line));
  }

  .to-cut span:nth-child(even) { --of-two: 1; }
  .to-cut span:nth-child(3n + 2) { --of-three: 1; }
  .to-cut span:nth-child(3n) { --of-three: 2; }
}

@container (width < 95px) {
  .to-cut {
    --third-line: clamp(0px, var(--over-two-lines) * 10000, 1lh);
    height: 3lh;
    font-size: min(0.8rem, 14.5cqw);
  }
}

.legend {
  display: grid;
  gap: 4px 14px;
  align-content: center;
  margin: 0;
  padding: 0;
  list-style: none;
  font-size: 0.8rem;
}

.legend li { display: flex; align-items: center; gap: 8px; margin: 0; }
.legend i { width: 20px; border-top: 3px solid; }
.key-target { height: 11px; color: var(--target); background: rgb(from var(--target) r g b / 0.25); }
.key-attempt { color: var(--attempt); }
.legend .key-short { color: var(--short); border-top-style: dotted; }
.key-over { color: var(--over); }
.legend .key-off-chart { height: 10px; border: 0; background: var(--over); clip-path: polygon(20% 0, 80% 0, 50% 100%); }

@media (width < 700px) {
  .legend { display: flex; flex-wrap: wrap; justify-content: space-between; gap: 0 6px; font-size: 0.68rem; }
  .legend li { gap: 4px; }
  .legend li.muted { display: none; }
  .legend i { width: 12px; }
  figcaption b { font-size: 1.2rem; }
  figcaption, .verdict { padding-block: 2px; }
  small { font-size: 0.68rem; }
  q { font-size: 0.8rem; }
  .whose { padding-block: 1px; font-size: 0.68rem; }
  .gap { stroke-width: 2; }
  .dot { stroke-width: 5; }
}

/* The charts stay in sight while the lids scroll under them, if the window has room for both. */
@media (height >= 560px) {
  .charts { position: sticky; top: 0; z-index: 2; margin-block: -4px; padding-block: 4px; background: var(--night); }
}
