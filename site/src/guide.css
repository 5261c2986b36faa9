.primer, .medals { padding: 0; list-style: none; }
.primer { display: grid; grid-template-columns: repeat(auto-fit, minmax(11rem, 1fr)); gap: 14px 24px; }
.primer li { margin: 0; padding-top: 12px; border-top: 1px solid #ffffff20; }
.primer p { margin: 4px 0 0; color: var(--muted-foreground); }
h3 { display: flex; align-items: center; gap: 8px; font: 600 0.9rem var(--font-sans); color: var(--short); }
