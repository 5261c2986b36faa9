.bench {
  display: flex;
  flex-direction: column;
  gap: 12px;
  width: 100%;
  max-width: 1150px;
  margin-inline: auto;
  padding: 16px 22px 4px;
}

.toolbar, .moves, .aids { display: flex; flex-wrap: wrap; align-items: center; gap: 8px; }
.moves { margin-left: auto; gap: 0; }
.aids { gap: 4px 12px; }
.hear-target { background: var(--target); color: #10302a; }

.outcome { position: sticky; bottom: 0; z-index: 3; }
.outcome:not(:empty) { padding-bottom: 10px; background: linear-gradient(transparent, var(--night) 30%); }

/* This keeps a button that gets the focus clear of the victory. */
.bench:has(.outcome:not(:empty)) :global(.rack button) { scroll-margin-bottom: 150px; }

/* A puzzle with few lids has room to show them larger. */
@media (width >= 700px) and (height >= 740px) {
  .roomy { --gutter: 240px; --dial-size: 80px; }
}

@media (width < 700px) {
  .bench { padding-inline: 10px; }
  .toolbar > button { flex: 1; }
  .moves, .aids { width: 100%; justify-content: space-around; }
}
