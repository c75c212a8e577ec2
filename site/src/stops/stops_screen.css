.stop { --gap: 0.75rem; }
.year { display: grid; grid-template-columns: repeat(12, 1fr); gap: 2px; }

.year span {
  padding-top: 0.2rem;
  border-top: 0.6rem solid var(--border);
  color: var(--muted-foreground);
  font-size: 0.66rem;
  text-align: center;
}

.year .open { border-color: var(--primary); }
.year .now { color: var(--foreground); font-weight: 700; }
.visits li { min-height: 0; padding-block: 0.25rem; }
.visits div { display: block; }
