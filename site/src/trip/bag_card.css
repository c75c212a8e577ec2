.bag {
  display: grid;
  grid-template-columns: 1fr 1fr;
  padding: 0;
  overflow: hidden;
  break-inside: avoid;
}

.bag > * { min-width: 0; margin: 0; padding: 0.8rem 1rem; }
header, footer { display: flex; flex-wrap: wrap; grid-column: 1 / -1; align-items: center; gap: 0.5rem; }
header { border-bottom: 1px solid var(--border); }
footer { justify-content: start; min-height: 3.9rem; border-top: 1px solid var(--border); }
h3 { margin: 0 auto 0 0; font-size: 1.2rem; }
h3 a { color: inherit; text-decoration: none; }
h3 a:hover { text-decoration: underline; }
.due { color: var(--muted-foreground); font-size: 0.85rem; }

.going { display: grid; align-content: start; gap: 0.9rem; }
.coming { border-left: 1px dashed var(--border); background: color-mix(in srgb, var(--paper) 45%, var(--card)); }

h4 { line-height: 1.75rem; }

.gap {
  margin: 0.4rem 0 0;
  padding: 0.6rem 0.75rem;
  border: 1px dashed var(--border);
  border-radius: var(--radius);
  color: var(--muted-foreground);
}

@media screen and (max-width: 44rem) {
  .bag { grid-template-columns: 1fr; }
  .coming { border-top: 1px dashed var(--border); border-left: 0; }
}

@media print {
  footer { display: none; }
}
