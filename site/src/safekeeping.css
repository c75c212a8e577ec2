.sample {
  max-width: none;
  margin-block: -0.75rem 1rem;
  padding: 0.4rem 0.75rem;
  border-radius: var(--radius);
  background: color-mix(in srgb, #f2c230 18%, var(--paper));
  font-size: 0.9rem;
}

@media print {
  .sample { display: none; }
}
