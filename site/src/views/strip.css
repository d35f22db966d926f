.strip {
  position: sticky;
  top: 0;
  z-index: 2;
  display: flex;
  gap: 0.5rem 1.5rem;
  align-items: center;
  padding-block: 0.4rem;
  background: var(--background);
}

.words {
  position: relative;
  display: flex;
  flex: 1;
  flex-wrap: wrap;
  gap: 0.6rem 1.5rem;
  min-width: 0;
  max-height: min(10.5rem, 30vh);
  padding: 4px;
  margin: 0 -4px;
  overflow-y: auto;
}

.word {
  display: flex;
  flex-wrap: wrap;
  gap: 0.3rem;
  align-items: center;
  min-width: 0;
}

.tile, .stray {
  display: grid;
  place-items: center;
  min-width: 3.4rem;
  height: 4.1rem;
  padding: 0 0.75rem;
  border-radius: 0.7rem;
  font-size: 2rem;
}

.tile {
  position: relative;
  width: auto;
  color: var(--kind);
  background: var(--kind-soft);
  transition: background 0.15s, color 0.15s;
}

.tile:hover { box-shadow: inset 0 0 0 2px var(--kind); }
.tile[aria-current] { color: var(--card); background: var(--kind); }
.sign { padding-inline: 0.1rem; font-size: 2rem; color: var(--muted-foreground); cursor: help; }
.stray { border: 2px dashed var(--flag); color: var(--flag); }
.sign.flagged { color: var(--flag); text-decoration: underline wavy 1.5px; }

.tile.flagged::after {
  content: "!";
  position: absolute;
  top: -0.2rem;
  right: -0.2rem;
  width: 1.05rem;
  border-radius: 50%;
  font: 700 0.72rem/1.05rem var(--font-sans);
  text-align: center;
  color: var(--card);
  background: var(--flag);
}

.stepper { display: flex; gap: 0.5rem; align-items: center; }
.counter { min-width: 7rem; text-align: center; font-variant-numeric: tabular-nums; }

@media (max-width: 44rem) {
  .strip { flex-direction: column; align-items: stretch; }
  .words { gap: 0.4rem 1rem; max-height: 7.5rem; }
  .word { gap: 0.15rem; }
  .tile, .stray { min-width: 2.3rem; height: 3.1rem; padding: 0 0.4rem; font-size: 1.4rem; }
  .sign { font-size: 1.3rem; padding: 0; }
  .stepper { justify-content: space-between; }
}
