.problems { outline: none; }
.problems.panel { padding-block: 0.6rem 0.3rem; }
.all-clear { display: flex; gap: 0.4rem; align-items: center; margin: -0.3rem 0 -0.1rem; font-size: 0.87rem; color: var(--muted-foreground); }
header { display: flex; gap: 1rem; align-items: center; justify-content: space-between; padding-bottom: 0.5rem; }
ul { max-height: 22rem; margin: 0; padding: 0; overflow-y: auto; list-style: none; }
li { margin: 0; padding: 0.4rem 3px; border-top: 1px solid var(--border); }
.problem { display: grid; grid-template-columns: 6.4rem 1fr auto; gap: 0.3rem 0.75rem; align-items: center; }
.badge { justify-self: start; }
p { margin: 0; overflow-wrap: anywhere; }
.title { margin-right: 0.5rem; font-family: var(--font-ipa); }
.fixes { display: flex; flex-wrap: wrap; gap: 0.35rem; justify-content: end; }
.fix { font-family: var(--font-ipa); }

@media (max-width: 68rem) {
  .fixes { max-width: 17rem; }
}

@media (max-width: 44rem) {
  .problem { grid-template-columns: minmax(0, 1fr); }
  .fixes { max-width: none; justify-content: start; }
}
