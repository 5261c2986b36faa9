.bench {
  display: flex;
  flex-direction: column;
  gap: 12px;
  width: 100%;
  max-width: 1150px;
  margin-inline: auto;
  padding: 16px 22px 4px;
}

.toolbar, .aids { display: flex; flex-wrap: wrap; align-items: center; gap: 8px; }
.aids { margin-left: auto; gap: 4px 12px; }
.hear-target { border-color: var(--target); color: var(--target); }

.outcome { position: sticky; bottom: 10px; z-index: 3; }

.hint-note {
  margin: 0;
  padding: 8px 14px;
  border: 1px solid var(--short);
  border-radius: 12px;
  background: #3d2e1c;
}

@media (width < 700px) {
  .bench { padding-inline: 10px; }
  .toolbar > button { flex: 1; }
  .aids { width: 100%; justify-content: space-between; gap: 4px; }
}
