.household { --gap: 0.75rem; align-content: start; color: inherit; text-decoration: none; overflow-wrap: anywhere; }
.household:hover { border-color: var(--primary); }
.member { display: flex; align-items: start; gap: 0.7rem; line-height: 1.35; }
.member small { display: block; color: var(--muted-foreground); }
input[type="search"] { width: min(22rem, 100%); }
