table { display: table; width: 100%; height: 1px; margin: 0.4rem 0 0; border-collapse: collapse; table-layout: fixed; }
th, td { height: auto; padding: 2px 0; border: 0; background: none; white-space: normal; }
tbody tr:hover { background: none; }
.corner { width: 6.5rem; }
tbody th { font-size: 0.82rem; font-weight: 400; color: var(--muted-foreground); }

button { display: block; width: 100%; padding: 0.35rem 0; overflow: hidden; border-radius: 0.5rem 0.5rem 0 0; font-size: 1.45rem; text-align: center; color: var(--kind); }
button:hover { background: var(--kind-soft); }
button[aria-current] { color: var(--card); background: var(--kind); }
td.current { background: var(--kind-soft); }

.bar {
  display: grid;
  place-items: center;
  height: 100%;
  min-height: 1.8rem;
  margin-left: 4px;
  padding: 0.15rem 0.2rem;
  border-radius: 0.45rem 0 0 0.45rem;
  font-size: 0.8rem;
  line-height: 1.15;
  text-align: center;
  overflow-wrap: anywhere;
  background: var(--bar);
}

.held { margin-left: 0; border-radius: 0; color: var(--muted-foreground); }
.change { font-weight: 600; }
.near { background: var(--changed); }
td:not(:has(+ td .held)) .bar { margin-right: 4px; border-top-right-radius: 0.45rem; border-bottom-right-radius: 0.45rem; }

@media (max-width: 68rem) {
  [data-distance="3"] { display: none; }
}

@media (max-width: 44rem) {
  [data-distance="2"] { display: none; }
  .corner { width: 4.4rem; }
}
