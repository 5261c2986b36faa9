.lessons {
  display: grid;
  grid-template-columns: repeat(auto-fill, minmax(9.5rem, 1fr));
  gap: 8px;
  padding: 0;
  list-style: none;
}

h3 { font: 400 1.25rem var(--font-heading); }
li { display: grid; margin: 0; }

a {
  display: grid;
  align-content: start;
  gap: 2px;
  padding: 10px 12px;
  border: 1px solid transparent;
  border-radius: 12px;
  background: var(--well);
  color: inherit;
  text-decoration: none;
}

a:hover { border-color: #ffffff50; }
a[aria-current] { border-color: var(--short); }
b { font: 700 1rem var(--font-heading); }
small { color: var(--muted-foreground); }
.stars { color: var(--short); }
