.victory {
  display: flex;
  flex-wrap: wrap;
  align-items: center;
  gap: 8px;
  padding: 12px 18px;
  border: 1px solid var(--target);
  border-radius: 14px;
  background: #1c3a35;
  box-shadow: 0 6px 30px #000a;
  animation: arrive 0.5s cubic-bezier(0.3, 1.4, 0.6, 1);
}

.words { flex: 1 1 16rem; }
h2 { margin: 0; font: 400 1.4rem/1.3 var(--font-heading); }
q { font-weight: 700; color: var(--target); }
p { margin: 0; font-size: 0.85rem; }

@keyframes arrive {
  from { opacity: 0; scale: 0.94; }
}
