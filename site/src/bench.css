.bench {
  display: flex;
  flex-direction: column;
  gap: 12px;
  width: 100%;
  max-width: 1150px;
  margin-inline: auto;
  padding: 16px 22px 4px;
}

.toolbar, .moves, .aids { display: flex; flex-wrap: wrap; align-items: center; gap: 8px; }
.moves { margin-left: auto; gap: 0; }
.aids { gap: 4px 12px; }
.hear-target { background: var(--target); color: #10302a; }

.outcome { position: sticky; bottom: 0; z-index: 3; }
.outcome:not(:empty) { padding-bottom: 10px; background: linear-gradient(transparent, var(--night) 30%); }

/* With many lids, the charts and the gaps give up some height. rack.css makes the rows lower too. */
@media (width >= 700px) and (height < 1000px) {
  .crowded { --chart-height: clamp(80px, 10.5vh, 170px); gap: 7px; padding-top: 10px; }
}

@media (width < 700px) {
  .bench { padding-inline: 10px; }
  .toolbar > button { flex: 1; }
  .moves, .aids { width: 100%; justify-content: space-around; }
}
