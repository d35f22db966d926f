.chart { container-type: inline-size; }

/* A column widens to fit its symbols. As a last resort, the chart scrolls under its row headings. */
.scroller { overflow-x: auto; }
table { display: table; width: 100%; height: 1px; margin: 0; border-collapse: collapse; overflow: visible; }
th, td { height: auto; padding: 0; border: 0; background: none; }
th { font-size: 0.76rem; font-weight: 400; line-height: 1.1; color: var(--muted-foreground); white-space: normal; }
th.lit { font-weight: 700; color: var(--kind); }
.corner { width: clamp(4.6rem, 17cqw, 7.6rem); }
thead th { height: 6.2rem; padding-bottom: 0.35rem; text-align: center; vertical-align: bottom; }
thead span { display: inline-block; writing-mode: vertical-rl; rotate: 180deg; white-space: nowrap; }
tbody th { padding-right: 0.45rem; text-align: right; }
.corner, tbody th { position: sticky; left: 0; z-index: 1; background: var(--card); }
tbody tr:hover { background: none; }
tbody td { border: 1px solid var(--border); white-space: nowrap; }
tbody td.lit { background: color-mix(in srgb, var(--kind-soft) 60%, transparent); }

.halves { display: flex; height: 100%; }

.slot {
  display: grid;
  grid-template-columns: minmax(2.5cqw, max-content);
  flex: 1;
  place-content: center;
  justify-items: center;
  min-width: max-content;
  min-height: 2rem;
  font-size: clamp(0.7rem, 3cqw, 1.1rem);
  color: var(--muted-foreground);
  cursor: default;
}

.impossible { background: color-mix(in srgb, var(--foreground) 8%, transparent); }

/* Two sounds in a cell go one above the other if there's no room for them side by side. */
.halves:has(.taken + .taken) { flex-wrap: wrap; }
.taken:has(+ .taken), .taken + .taken { max-width: 50%; }
.taken + .taken { margin-left: auto; }

/* The chosen sound takes the same room as any other, so that it covers none of its neighbors. */
.used, .here {
  margin: 0 1px;
  padding: 0.1em 0.12em;
  border-radius: 0.3em;
  font: inherit;
  font-size: max(1.1em, 0.9rem);
  white-space: nowrap;
  box-shadow: 0 0 0 1px var(--kind);
}

.used { color: var(--kind); background: var(--kind-soft); }
.here { color: var(--card); background: var(--kind); }

@container (max-width: 26rem) {
  .scroller { margin-inline: -0.8rem; }
  th { font-size: 0.66rem; }
  thead th { height: 5.4rem; }
}
