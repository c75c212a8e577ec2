.picker { display: grid; gap: 0.5rem; }
.picker :global([role="listbox"]) { max-height: min(22rem, 45dvh); overflow-y: auto; }
.book-line { width: 100%; padding-block: 0.3rem; }
