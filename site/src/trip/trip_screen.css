.summary::first-letter { text-transform: uppercase; }

.trip-links { display: flex; gap: 0.5rem; padding: 2px; overflow-x: auto; }

.trip-links a {
  flex: 1 0 4.5rem;
  max-width: 9rem;
  padding: 0.35rem 0.5rem;
  border: 1px solid var(--border);
  border-radius: var(--radius);
  background: var(--card);
  color: inherit;
  font-weight: 600;
  text-align: center;
  text-decoration: none;
}

.trip-links small { display: block; color: inherit; font-weight: 400; }
.trip-links a:hover { border-color: var(--primary); }
.trip-links .past { background: none; color: var(--muted-foreground); }
.trip-links a[aria-current] { background: var(--primary); color: var(--primary-foreground); }

.trip { display: grid; grid-template-columns: minmax(0, 1fr) 19rem; align-items: start; gap: 1.5rem; }
.calls { display: grid; gap: 1.75rem; }
.call { display: grid; gap: 0.75rem; }
.call h2 { margin: 0; }
.call h2 small { color: var(--muted-foreground); font: 0.9rem var(--font-sans); }

aside {
  position: sticky;
  top: 4.5rem;
  display: grid;
  gap: 1rem;
  max-height: calc(100dvh - 5rem);
  margin: 2.35rem -3px 0;
  padding: 3px;
  overflow-y: auto;
}

@media (max-width: 62rem) {
  .trip { grid-template-columns: minmax(0, 1fr); }
  aside { display: contents; }
}

@media print {
  .trip { display: block; }
  .trip-links, aside { display: none; }
  .call h2 { break-after: avoid; }
}
