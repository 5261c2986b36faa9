form { max-width: none; }
.keys { display: flex; flex-wrap: wrap; gap: 6px; }
.keys button { flex: 1 0 3.6rem; flex-direction: column; gap: 0; height: auto; padding: 8px 0; }
b, output { font: 700 1.35rem var(--font-heading); color: var(--target); }
output .muted { font: 1rem var(--font-sans); }

.draft {
  display: flex;
  align-items: center;
  justify-content: space-between;
  padding: 8px 8px 8px 16px;
  border: 1px dashed #ffffff30;
  border-radius: 12px;
}

.sizes { display: grid; grid-template-columns: 1fr 1fr; gap: 20px; }
