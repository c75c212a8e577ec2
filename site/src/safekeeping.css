.sample { margin-block: -1rem 0; color: var(--muted-foreground); font-size: 0.9rem; }

@media print {
  .sample { display: none; }
}
