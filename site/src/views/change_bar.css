.changes { display: flex; flex-wrap: wrap; gap: 0.4rem 1.5rem; align-items: center; min-height: 4.4rem; padding-block: 0.4rem; }
.pair { flex: none; width: 10.5rem; overflow-wrap: anywhere; }
h2 { margin: 0; font: 400 1.3rem/1.3 var(--font-ipa); color: var(--muted-foreground); }
h2 span { color: var(--kind); }
.across { display: block; font-size: 0.75rem; line-height: 1.2; color: var(--muted-foreground); }
.changes > :global(dl) { flex: 1 1 18rem; }
p { margin: 0; }
.pair .eyebrow { display: block; }
