.need { --gap: 0.75rem; align-content: start; border-top: 4px solid var(--cloth); }
.need dl { display: grid; grid-template-columns: auto 1fr; align-items: center; gap: 0.3rem 0.75rem; margin: 0; }
.need dt { color: var(--muted-foreground); font-weight: 400; }
.need dd { display: flex; align-items: center; gap: 0.4rem; margin: 0; }
.bar { height: 0.8rem; border-radius: 0 3px 3px 0; background: var(--cloth); }
.gap { padding-top: 0.6rem; border-top: 1px solid var(--border); }

.levels { display: block; color: var(--muted-foreground); }
.shelf { display: flex; align-items: center; justify-content: end; gap: 0.6rem; }
.count { min-width: 3.5rem; }

@media (max-width: 44rem) {
  .shelf { flex-direction: row-reverse; justify-content: left; }
}

.spines {
  display: flex;
  justify-content: end;
  height: 1.4rem;
  background: color-mix(in srgb, var(--cloth) 22%, transparent);
  mask: repeating-linear-gradient(90deg, #000 0 6px, #0000 0 8px);
}

.spines span { background: var(--cloth); }
