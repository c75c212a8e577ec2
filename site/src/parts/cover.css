.cover {
  --thread: #ffffffb8;
  display: grid;
  flex: none;
  place-items: center;
  width: 2.3rem;
  aspect-ratio: 5 / 7;
  padding: 0 0 0.6rem 2px;
  border-radius: 2px 5px 5px 2px;
  background: var(--band) left 0 bottom 12% / var(--stitch, 8px) var(--stitch, 8px) repeat-x, var(--cloth);
  box-shadow: inset 3px 0 0 #0003, 0 1px 2px #0005;
  color: #fff;
  font: 1.15rem/1.15 var(--font-heading);
  print-color-adjust: exact;
}

.large {
  --stitch: 18px;
  width: 7.5rem;
  padding: 0.5rem 0.5rem 2.2rem 0.8rem;
  overflow: hidden;
  font-size: 0.95rem;
  text-align: center;
  overflow-wrap: anywhere;
}

.pattern-0 { --band: conic-gradient(from 153deg at 50% 0, var(--thread) 54deg, #0000 0); }
.pattern-1 { --band: repeating-conic-gradient(var(--thread) 0 25%, #0000 0 50%); }
.pattern-2 { --band: radial-gradient(circle, var(--thread) 36%, #0000 42%); }
.pattern-3 { --band: repeating-conic-gradient(from 45deg, var(--thread) 0 25%, #0000 0 50%); }
.pattern-4 { --band: linear-gradient(var(--thread) 20%, #0000 0 60%, var(--thread) 0 80%, #0000 0); }

.language {
  color: color-mix(in oklab, var(--cloth), var(--language-fade));
  font-weight: 600;
  white-space: nowrap;
}
