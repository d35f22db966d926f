@import "stet/look";

@palette { color: #17657d; gray: warm }

:root {
  --font-size: 15px;
  --font-ipa: "Charis SIL", "Charis", "Gentium Plus", "Doulos SIL", "Noto Serif", "DejaVu Serif", Cambria, "Times New Roman", serif;
  --font-heading: var(--font-ipa);
  --background: light-dark(#f8f5ef, #171614);
  --card: light-dark(#fffefb, #211f1c);
  --bar: light-dark(#ece7dd, #37332d);
  --changed: light-dark(#ffe49a, #5d4a14);
  --flag: light-dark(#b3261e, #ff9d94);
}

/* Consonants are blue and vowels are rust, wherever they appear. */
.consonant { --kind: light-dark(#17657d, #7cc7de); --kind-soft: light-dark(#dcebee, #1d3840); }
.vowel { --kind: light-dark(#a8481a, #f4a878); --kind-soft: light-dark(#f9e4d3, #432a1b); }
.unknown { --kind: light-dark(#5f5a52, #bdb7ac); --kind-soft: light-dark(#e9e5dd, #35322d); }

/* A font's ligatures would hide the difference between two letters and one. */
.ipa { font-family: var(--font-ipa); font-weight: 400; font-variant-ligatures: none; }

main {
  display: flex;
  flex-direction: column;
  gap: 0.75rem;
  max-width: 86rem;
  margin-inline: auto;
  padding: 1.1rem clamp(0.75rem, 3vw, 2rem) 3rem;
}

.masthead { display: flex; flex-wrap: wrap; gap: 0 1rem; align-items: baseline; }
.masthead h1 { font-size: 1.55rem; font-weight: 600; }
.masthead p { margin: 0; color: var(--muted-foreground); }

.panels { display: grid; grid-template-columns: minmax(0, 4fr) minmax(0, 3fr) minmax(0, 5.6fr); gap: 0.75rem; }

/* A steady height keeps what's below from jumping at each move along the word. */
@media (min-width: 68rem) {
  .panels { min-height: 31rem; }
}

@media (max-width: 68rem) {
  .panels { grid-template-columns: minmax(0, 3fr) minmax(0, 2fr); }
  .panels > :last-child { grid-column: 1 / -1; }
}

@media (max-width: 44rem) {
  .panels { grid-template-columns: minmax(0, 1fr); }
}

.panel {
  min-width: 0;
  padding: 1rem 1.15rem;
  border: 1px solid var(--border);
  border-radius: 0.9rem;
  background: var(--card);
}

.eyebrow {
  margin: 0;
  font: 600 0.72rem/1.4 var(--font-sans);
  letter-spacing: 0.07em;
  text-transform: uppercase;
  color: var(--muted-foreground);
}

mark { padding: 0 0.2em; border-radius: 0.25em; color: inherit; background: var(--changed); }
.legend { margin: 0.7rem 0 0; font-size: 0.8rem; line-height: 1.35; color: var(--muted-foreground); }

/* The strip of sounds sticks to the top of the window, and mustn't cover what's scrolled to. */
#explanation { scroll-margin-top: 12rem; }
