.bag {
  display: flex;
  flex-direction: column;
  gap: 0.85rem;
  break-inside: avoid;
}

header { display: flex; flex-wrap: wrap; align-items: center; gap: 0.25rem 0.5rem; }
h3 { margin: 0 auto 0 0; font-size: 1.2rem; }
h3 a { color: inherit; text-decoration: none; }
h3 a:hover { text-decoration: underline; }
.due { color: var(--muted-foreground); font-size: 0.85rem; }
