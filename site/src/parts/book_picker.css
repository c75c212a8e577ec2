.book-line { width: 100%; padding-block: 0.3rem; }
