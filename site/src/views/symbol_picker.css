.picker { grid-column: 1 / -1; padding-block: 0.4rem 0.8rem; }
.finder { display: flex; flex-wrap: wrap; gap: 0.5rem 1rem; align-items: center; justify-content: space-between; }
input { flex: 0 1 17rem; width: auto; }
.keys { display: flex; flex-wrap: wrap; gap: 0.25rem; max-height: 12.5rem; margin-top: 0.4rem; padding: 3px; overflow-y: auto; }
.keys button { min-width: 2.5rem; height: 2.6rem; padding: 0 0.2rem; font-family: var(--font-ipa); font-size: 1.3rem; font-weight: 400; }
.keys button:has(small) { gap: 0.35rem; padding-inline: 0.5rem; }
small { font: 0.78rem var(--font-sans); }
