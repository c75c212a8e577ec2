.skill { display: grid; gap: 0.5rem; padding: 0.75rem; border-radius: var(--radius); background: var(--paper); }
.language, .levels { display: flex; align-items: center; gap: 0.5rem; }
select { flex: 1; min-width: 0; }
