.picker { grid-column: 1 / -1; padding-block: 0.4rem 0.8rem; }
.finder { display: flex; flex-wrap: wrap; gap: 0.5rem 1rem; align-items: center; justify-content: space-between; }
input { flex: 0 1 17rem; width: auto; }
.keys { display: flex; flex-wrap: wrap; gap: 0.25rem; max-height: 11rem; padding: 3px; overflow-y: auto; }
.keys button { min-width: 2.5rem; height: 2.6rem; padding: 0 0.2rem; font-family: var(--font-ipa); font-size: 1.3rem; font-weight: 400; }
