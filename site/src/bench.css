.bench {
  display: flex;
  flex-direction: column;
  gap: 12px;
  width: 100%;
  max-width: 1150px;
  margin-inline: auto;
  padding: 16px 22px 4px;
}

.toolbar, .moves, .aids { display: flex; flex-wrap: wrap; align-items: center; gap: 8px; }
.moves { margin-left: auto; gap: 0; }
.aids { gap: 4px 12px; }
.hear-target { background: var(--target); color: #10302a; }

.outcome { position: sticky; bottom: 0; z-index: 3; }
.outcome:not(:empty) { padding-bottom: 10px; background: linear-gradient(transparent, var(--night) 30%); }

/* This keeps a button that gets the focus clear of the victory. */
.bench:has(.outcome:not(:empty)) :global(.rack button) { scroll-margin-bottom: 150px; }

/* A puzzle with few lids has room to show them larger. */
@media (width >= 700px) and (height >= 740px) {
  .roomy { --dial-size: 80px; --gutter: calc(var(--dial-size) + var(--beside-dial)); }
}

/* One with many has them smaller, so that all six show in a window that's 800 pixels high. */
@media (width >= 700px) and (height < 1000px) {
  .crowded { --dial-size: 44px; --chart-height: clamp(80px, 10.5vh, 170px); gap: 7px; padding-top: 10px; }
  .crowded :global(.rack .sortable-row) { padding-block: 3px 1px; }
  .crowded :global(.rack .buttons button) { height: 26px; min-height: 0; }
}

@media (width < 700px) {
  .bench { padding-inline: 10px; }
  .toolbar > button { flex: 1; }
  .moves, .aids { width: 100%; justify-content: space-around; }
}
