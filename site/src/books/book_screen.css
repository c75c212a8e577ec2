.jacket { display: flex; align-items: center; gap: 1.5rem; margin-bottom: 1.5rem; }
.jacket > div { display: grid; gap: 0.4rem; min-width: 0; overflow-wrap: anywhere; }
.jacket .row { margin-top: 0.5rem; }
h1, p { margin: 0; }
.byline { font-size: 1.1rem; }
.facts { color: var(--muted-foreground); }
.line li > div { flex: 1; }
