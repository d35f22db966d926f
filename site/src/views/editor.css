.editor { display: grid; grid-template-columns: minmax(0, 1fr) auto; gap: 0.6rem; }
.tools { display: flex; flex-wrap: wrap; gap: 0.15rem; align-items: center; }
.reference { display: grid; gap: 0.15rem; }
.closer { align-self: end; padding-bottom: 0.7rem; }

textarea {
  width: 100%;
  min-height: 0;
  max-height: 11rem;
  padding: 0.45rem 1rem;
  border-radius: 0.8rem;
  font-size: 1.7rem;
  line-height: 1.6;
  background: var(--card);
  resize: none;
}

.examples { display: flex; flex-wrap: wrap; grid-column: 1 / -1; gap: 0.35rem; align-items: center; font-size: 0.87rem; }
.examples > * { flex: none; }
.examples button { width: auto; padding: 0.15rem 0.65rem; border: 1px solid var(--border); border-radius: 1rem; background: var(--card); }
.examples button:hover { border-color: var(--primary); }
.examples button[aria-pressed="true"] { border-color: var(--foreground); color: var(--card); background: var(--foreground); }
.gloss { max-width: 100%; margin-left: 0.5rem; font-style: italic; color: var(--muted-foreground); }

@media (max-width: 44rem) {
  .editor { grid-template-columns: minmax(0, 1fr); gap: 0.4rem; }
  textarea { font-size: 1.35rem; }
  .closer { padding-bottom: 0; }
}
