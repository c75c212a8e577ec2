.landscape {
  position: relative;
  overflow: hidden;
  border-radius: 1rem;
  background: var(--sky);
}

.winter { --sky: linear-gradient(#14284b, #4c6c9f 45%, #e8b9a8 70%); --far: #b4c3de; --near: #eef2f9; --sun: #fdf3d8; }
.summer { --sky: linear-gradient(#7dbbe6, #e3f1f4 70%); --far: #86a9a8; --near: #cfdfae; --sun: #f7cf4a; }
.autumn { --sky: linear-gradient(#8fa9c8, #f6dfc0 70%); --far: #b4735a; --near: #ecc987; --sun: #fff1c9; }

.fells { display: block; width: 100%; height: 8rem; }
.far { fill: var(--far); }
.near { fill: var(--near); }
.sun { fill: var(--sun); }
.spruce { fill: #2c4a48; }
.aurora { display: none; fill: none; stroke: #62f0b4; stroke-width: 18; opacity: 0.55; filter: blur(9px); }
.winter .aurora { display: inline; }

.bus {
  position: absolute;
  top: 4.95rem;
  width: 5.5rem;
  translate: -50%;
}

@media (prefers-reduced-motion: no-preference) {
  .bus { transition: left 1.2s ease-in-out; }
}

ol {
  display: flex;
  min-height: 1.5rem;
  margin: -1px 0 0;
  padding: 0;
  border-top: 4px solid #44506a;
  background: var(--near);
  color: #1c2430;
  list-style: none;
}

li {
  flex: 1;
  min-width: 0;
  margin: 0;
  padding: 0 0.25rem 0.6rem;
  text-align: center;
  overflow-wrap: anywhere;
}

li::before {
  content: "";
  display: block;
  width: 0.9rem;
  height: 0.9rem;
  margin: -0.55rem auto 0.3rem;
  border: 3px solid #44506a;
  border-radius: 50%;
  background: #fff;
}

.done::before { background: #2f9e63; }
small { color: #44506a; white-space: nowrap; }

@media (max-width: 44rem) {
  small { display: block; }
}

@media print {
  .landscape { display: none; }
}
