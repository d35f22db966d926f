.all-sounds { display: grid; grid-template-columns: minmax(0, 1fr); gap: 0.6rem; }
header { display: flex; flex-wrap: wrap; gap: 0.5rem; align-items: center; }
header h2 { flex: 1; }
.all-sounds :global(td) { white-space: normal; }
.link { min-width: 1.5rem; font-family: var(--font-ipa); font-size: 1.25rem; font-weight: 400; text-decoration: none; }

/* The description already says what the last three columns do. */
@media (max-width: 44rem) {
  .all-sounds :global(tr > :nth-child(n + 4)) { display: none; }
}
