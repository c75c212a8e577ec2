@import "stet/look";

@palette { color: #24498f; gray: warm }

:root {
  --font-heading: "Iowan Old Style", "Palatino Linotype", Cambria, "Noto Serif", "Liberation Serif", serif;
  --paper: #f7f3ea;
  --language-fade: #000 10%;
}

@media screen and (prefers-color-scheme: dark) {
  :root { --paper: #121110; --language-fade: #fff 55%; }
}

/* Each language has its own color of book cloth. */
.language-south { --cloth: #7a4099; }
.language-ume { --cloth: #8a5a1c; }
.language-pite { --cloth: #137078; }
.language-lule { --cloth: #a3336f; }
.language-north { --cloth: #2856a8; }
.language-inari { --cloth: #1f7148; }
.language-skolt { --cloth: #b5362c; }
.language-kildin { --cloth: #62691b; }
.language-ter { --cloth: #535b6b; }

/* The frame */

@media screen {
  body, .shell, .shell > main { background: var(--paper); }
}

.shell > header {
  border-bottom: 5px solid;
  border-image: repeating-linear-gradient(115deg, #c8372d 0 22px, #1f7148 0 30px, #f2c230 0 38px, #2856a8 0 60px) 5;
}

.brand { font: 700 1.25rem var(--font-heading); }
.tools { --gap: 0.25rem; }
h1 { font-size: clamp(1.6rem, 4vw, 2.2rem); }
h2 { font-size: 1.4rem; }
h2, h3 { font-family: var(--font-heading); }

h4 {
  margin: 0;
  color: var(--muted-foreground);
  font: 600 0.85rem var(--font-sans);
}

.cards {
  display: grid;
  grid-template-columns: repeat(auto-fill, minmax(min(21rem, 100%), 1fr));
  gap: 1rem;
}

.cards.roomy { grid-template-columns: repeat(auto-fill, minmax(min(27rem, 100%), 1fr)); align-items: start; }

/* Lists of books */

.books { display: grid; gap: 0.55rem; margin: 0.4rem 0 0; padding: 0; list-style: none; }
.books:empty { display: none; }
.book-line { display: flex; flex-wrap: wrap; align-items: center; gap: 0.15rem 0.7rem; margin: 0; }
.book-line .about { flex: 1 1 10.5rem; min-width: 0; line-height: 1.3; overflow-wrap: anywhere; }
.book-line small { display: block; color: var(--muted-foreground); }
.book-line .late { color: var(--destructive); font-weight: 600; }
.book-line .actions { display: flex; flex-wrap: wrap; align-items: center; gap: 0.25rem; margin-left: auto; }
.book-line .actions:empty { display: none; }
td .book-line { flex-wrap: nowrap; }

/* Where a line's buttons drop below it, a rule shows which book they belong to. */
@media (max-width: 30rem) {
  .book-line + .book-line { padding-top: 0.55rem; border-top: 1px solid var(--border); }
}

.title { color: inherit; font: 700 1.08rem var(--font-heading); text-decoration: none; }
a.title:hover { text-decoration: underline; }

@media print {
  .shell > header, main button { display: none; }
}

/* Cards and forms */

.card.stack > p { margin-block: 0; }
.heading { display: flex; align-items: start; gap: 0.25rem; }
.heading > hgroup { flex: 1; min-width: 0; overflow-wrap: anywhere; }
.heading > .avatar { margin-right: 0.5rem; }
.pair { display: grid; grid-template-columns: 1fr 1fr; align-items: start; gap: 0.75rem; }
.pair > * { min-width: 0; }
.picker { display: grid; gap: 0.5rem; }
.picker [role="listbox"] { grid-auto-rows: max-content; max-height: min(22rem, 45dvh); overflow-y: auto; }
