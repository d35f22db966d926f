.chart { container-type: inline-size; }
table { display: table; width: 100%; margin: 0; border-collapse: collapse; table-layout: fixed; overflow: visible; }
th, td { height: auto; padding: 0; border: 0; background: none; }
th { font-size: 0.76rem; font-weight: 400; line-height: 1.1; color: var(--muted-foreground); white-space: normal; }
th.lit { font-weight: 700; color: var(--kind); }
.corner { width: clamp(4.6rem, 17cqw, 7.6rem); }
thead th { height: 6.2rem; padding-bottom: 0.35rem; text-align: center; vertical-align: bottom; }
thead span { display: inline-block; writing-mode: vertical-rl; rotate: 180deg; white-space: nowrap; }
tbody th { padding-right: 0.45rem; text-align: right; }
tbody tr:hover { background: none; }
tbody td { border: 1px solid var(--border); white-space: nowrap; }
tbody td.lit { background: color-mix(in srgb, var(--kind-soft) 60%, transparent); }

.slot {
  position: relative;
  display: inline-grid;
  place-content: center;
  width: 50%;
  height: 2rem;
  vertical-align: top;
  font-size: clamp(0.7rem, 3cqw, 1.1rem);
  color: var(--muted-foreground);
  cursor: default;
}

.impossible { background: color-mix(in srgb, var(--foreground) 8%, transparent); }
.used { padding: 0.1em 0.15em; border-radius: 0.3em; font: inherit; color: var(--kind); background: var(--kind-soft); box-shadow: 0 0 0 1px var(--kind); }

.here {
  position: absolute;
  top: 50%;
  left: 50%;
  z-index: 1;
  min-width: 1.9em;
  max-width: 6em;
  padding: 0.2em 0.4em;
  border-radius: 0.6em;
  overflow: hidden;
  translate: -50% -50%;
  font-size: 1.1em;
  font-weight: 400;
  text-align: center;
  color: var(--card);
  background: var(--kind);
  box-shadow: 0 2px 6px #0004;
}

@container (max-width: 26rem) {
  th { font-size: 0.66rem; }
  thead th { height: 5.4rem; }
}
