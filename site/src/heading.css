header, .panel-top { display: flex; align-items: center; justify-content: space-between; }
header { flex-wrap: wrap; gap: 4px 12px; }
nav { display: flex; flex-wrap: wrap; }
h2 { margin: 0; font: 400 1.5rem/1.25 var(--font-heading); }
h2 em { font-style: normal; font-weight: 700; color: var(--target); }
.tip { width: 100%; margin: 0; min-height: 1lh; color: #e3d3c6; }
.hint-note { font-weight: 600; color: var(--short); }

.kicker {
  margin: 0;
  font-size: 0.72rem;
  font-weight: 600;
  letter-spacing: 0.1em;
  text-transform: uppercase;
  color: var(--short);
}

.panel { width: min(40rem, 100vw - 20px); max-width: none; background: var(--night); }

@media (width < 700px) {
  h2 { font-size: 1.25rem; }
  .tip { min-height: 2lh; }
  nav { order: -1; width: 100%; justify-content: space-between; margin-top: -10px; }
}

@media (width < 360px) {
  nav button { padding-inline: 6px; }
}
