.all-sounds { display: grid; grid-template-columns: minmax(0, 1fr); gap: 0.6rem; }
header { display: flex; flex-wrap: wrap; gap: 0.5rem; align-items: center; }
h2 { margin-right: auto; }
.link { min-width: 1.5rem; font-family: var(--font-ipa); font-size: 1.25rem; font-weight: 400; text-decoration: none; }
