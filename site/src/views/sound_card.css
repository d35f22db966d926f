header { display: flex; gap: 1rem; align-items: center; min-height: 4.8rem; margin-bottom: 0.5rem; }
h2 { margin: 0; min-width: 0; font-size: 1.3rem; line-height: 1.25; font-weight: 500; overflow-wrap: anywhere; }

.symbol {
  flex: none;
  min-width: 4rem;
  max-width: 55%;
  font-size: 3.2rem;
  line-height: 1.5;
  text-align: center;
  color: var(--kind);
  overflow-wrap: anywhere;
}

.steps { display: grid; gap: 0.9rem; margin: 0.6rem 0 0; padding: 0; list-style: none; }
li { position: relative; display: grid; grid-template-columns: 3rem 1fr; gap: 0.8rem; margin: 0; }

/* A thread runs from each character down to the next. */
li:not(:last-child)::before {
  content: "";
  position: absolute;
  inset: 3rem auto -0.9rem calc(1.5rem - 1px);
  border-left: 2px solid var(--kind-soft);
}

.character {
  display: grid;
  place-items: center;
  height: 3rem;
  border-radius: 0.6rem;
  font-size: 1.45rem;
  color: var(--kind);
  background: var(--kind-soft);
}

p { margin: 0; font-size: 0.94rem; line-height: 1.35; }
.step-title::after { content: ":"; }
.step-detail { color: var(--muted-foreground); }
.so-far { margin-top: 0.2rem; font-family: var(--font-heading); font-size: 0.88rem; }
.so-far::before { content: "→ "; color: var(--muted-foreground); }
