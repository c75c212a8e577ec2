.card { display: grid; gap: 0.5rem; padding: 1rem; }
.card > * { margin: 0; }
h2 { font-size: 1.15rem; }
p { color: var(--muted-foreground); }

/* On a narrow screen, packing comes before the stops. */
.packing { order: -1; }
.ready { border-color: var(--primary); box-shadow: 0 0 0 3px color-mix(in srgb, var(--primary) 15%, transparent); }

h2 a { color: inherit; }
.short ul { display: grid; gap: 0.3rem; padding: 0; list-style: none; }
.short li { display: flex; gap: 0.5rem; margin: 0; }
.short li > span { margin-left: auto; color: var(--muted-foreground); white-space: nowrap; }
