/* A lid's row is sized here. The sizes are set on the bench, since the charts share the gutter. */
:global(.bench) {
  --handle-width: 26px;
  --dial-size: 56px;
  --dial-gap: 10px;
  --arrow-width: 26px;
  --toggle-width: 3.5rem;
  --button-gap: 3px;
  --gap-before-rim: 10px;

  /* A dial is made smaller only to save height, so the gutter keeps room for one of the usual size,
     and the charts and the sectors stay where they are. */
  --dial-room: max(var(--dial-size), 56px);
  --buttons-width: calc(2 * (var(--arrow-width) + var(--button-gap)) + var(--toggle-width));
  --gutter: calc(var(--handle-width) + var(--dial-room) + var(--dial-gap) + var(--buttons-width) + var(--gap-before-rim));
}

.rack { position: relative; display: grid; grid-template-columns: minmax(0, 1fr); }

h2 {
  margin: 0 0 4px;
  font: 600 0.72rem var(--font-sans);
  letter-spacing: 0.1em;
  text-transform: uppercase;
  color: var(--muted-foreground);
}

/* This lies beside the heading and takes no room, so that no lid jumps when it goes. */
.as-left { position: absolute; top: -1px; right: 4px; margin: 0; font-size: 0.8rem; font-weight: 600; line-height: 1.1; color: var(--short); }

/* An empty list keeps some height, so that a lid can be dropped in it. */
.rack :global(ul) { grid-area: 2 / 1; min-height: 40px; gap: 4px; margin: 0; padding: 0; }

/* A row has no padding at its sides, so that its columns line up with the charts. */
.rack :global(.sortable-row) {
  padding: 5px 0 3px;
  border: 0;
  border-radius: 12px;
  background: var(--well);
}

.on-shelf :global(.sortable-row) { background: #231b1d; }

/* A row holds its handle. One that's lifted must keep the position that extra/sortable gives it. */
.rack :global(.sortable-row:not(.lifted)) { position: relative; }
.rack :global(.sortable-handle) { position: absolute; top: 5px; left: 0; width: var(--handle-width); height: var(--dial-size); }

.vacant {
  grid-area: 2 / 1;
  display: grid;
  place-items: center;
  margin: 0;
  border: 1px dashed #ffffff30;
  border-radius: 12px;
  font-size: 0.85rem;
  color: var(--muted-foreground);
  pointer-events: none;
}

.lid { flex: 1; align-items: center; }

.controls {
  display: grid;
  grid-template-columns: auto 1fr;
  gap: 0 var(--dial-gap);
  align-items: center;
  padding-left: var(--handle-width);
}

.dial { grid-row: span 2; width: var(--dial-size); height: var(--dial-size); cursor: pointer; }
.controls b { font: 700 0.9rem var(--font-heading); }
.buttons { display: flex; gap: var(--button-gap); color: var(--foreground); }

/* This keeps a button or a handle that gets the focus clear of the charts. Besides its curves, a
   chart has its vowel, its numbers, its verdict and, on a phone, the legend. Those take up to about
   170px where they wrap, and the 175px is that with a little to spare. */
.rack :global(button) { scroll-margin-top: calc(var(--chart-height) + 175px); }

/* This keeps it clear of the victory. On a phone, that's its words, a row of buttons and its
   padding, which come to about 137px, and the 150px is that with a little to spare. In a window as
   narrow as 320px, it wraps again and is taller than this. */
:global(.bench:has(.outcome:not(:empty))) .rack :global(button) { scroll-margin-bottom: 150px; }

.buttons .icon { flex: 0 1 auto; width: var(--arrow-width); min-width: 0; }
.toggle { flex: none; width: var(--toggle-width); padding-inline: 0; }
.on-shelf .toggle { box-shadow: inset 0 0 0 1px var(--primary); color: var(--primary-text); }

.rim { cursor: ew-resize; user-select: none; touch-action: pan-y pinch-zoom; }
.sector { container-type: inline-size; }
.sector svg { display: block; width: 100%; height: calc(var(--dial-size) - 20px); border-radius: 3px; background: #0003; }
.sector path { fill: currentColor; transition: d 0.3s; }
.uncut { opacity: 0.45; }
.on-shelf .sector svg { opacity: 0.6; }

@media (pointer: coarse) {
  :global(.bench) { --arrow-width: 36px; }
}

/* A puzzle with few lids has room to show them larger, and the gutter widens with the dial. */
@media (width >= 700px) and (height >= 740px) {
  :global(.bench.roomy) { --dial-size: 80px; }
}

/* One with many has them smaller, so that all six show in a window that's 800 pixels high. */
@media (width >= 700px) and (height < 1000px) {
  :global(.bench.crowded) { --dial-size: 44px; }
  :global(.crowded) .rack :global(.sortable-row) { padding-block: 3px 1px; }
  :global(.crowded) .buttons button { height: 26px; min-height: 0; }
}

/* On a phone there's no gutter, and a lid's controls go above its rim. */
@media (width < 700px) {
  :global(.bench) { --arrow-width: 42px; --dial-size: 44px; }

  /* The arrows give way if the row is too narrow for everything. */
  .controls { grid-template-columns: auto 1fr minmax(0, max-content); padding-right: 6px; }
  .dial { grid-row: auto; }
  .buttons button { height: 38px; }
  .sector svg { height: 28px; }
}
