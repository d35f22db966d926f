header { display: flex; flex-wrap: wrap; gap: 0.3rem 0.75rem; align-items: center; }
h2 { margin: 0; font: 600 1rem/1.4 var(--font-sans); }
p { margin: 0; }
.broad { display: flex; flex-wrap: wrap; gap: 0.1rem 0.75rem; align-items: center; margin-bottom: 0.6rem; }

.line-up { display: flex; flex-wrap: wrap; gap: 0.35rem; align-items: start; margin: 0.6rem -4px 0.3rem; padding: 4px; }
.line-up.passage { max-height: min(24rem, 50vh); overflow-y: auto; }

.column {
  display: grid;
  gap: 0;
  justify-content: stretch;
  width: auto;
  min-width: 4.1rem;
  max-width: 100%;
  padding: 0.2rem 0.3rem;
  border: 2px solid var(--bar);
  border-radius: 0.6rem;
  text-align: center;
  overflow-wrap: anywhere;
  scroll-margin-block: 12rem 6rem;
}

/* Where a word begins a row, its gap shows as an indent. */
.after-gap { max-width: calc(100% - 1.4rem); margin-inline-start: 1.4rem; }

.column:hover { box-shadow: inset 0 0 0 1px var(--foreground); }
.column[aria-current] { box-shadow: 0 0 0 2px var(--card), 0 0 0 4px var(--foreground); }
.above, .below { font-size: 1.5rem; line-height: 1.5; }
.below { border-top: 1px solid var(--border); }
.verdict { font-size: 0.72rem; color: var(--muted-foreground); }
.narrower { padding: calc(0.2rem - 2px) calc(0.3rem - 2px); border: 4px double light-dark(#74a3b1, #4f8fa3); }
.narrower .verdict { font-style: italic; color: var(--foreground); }
.different { border-color: var(--flag); background: var(--changed); }
.missing, .extra { border-color: var(--flag); border-style: dashed; }
.left_out { border-style: dotted; color: var(--muted-foreground); }
:is(.different, .missing, .extra) .verdict { font-weight: 700; color: var(--foreground); }
.note { margin-block: 0.15rem 0.1rem; padding-inline: 0.25rem; border-radius: 0.35rem; font-size: 1rem; line-height: 1.5; color: var(--primary-foreground); background: var(--primary); }

/* What's said of a column stays in view, however many rows there are. */
.detail {
  position: sticky;
  bottom: 0;
  display: flex;
  flex-wrap: wrap;
  gap: 0.3rem 1.5rem;
  align-items: center;
  min-height: 3.4rem;
  padding-block: 0.3rem;
  background: var(--card);
  overflow-wrap: anywhere;
}

h3 { min-width: 5rem; margin: 0; font-size: 1.3rem; }
