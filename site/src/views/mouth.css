svg { display: block; width: 100%; max-width: 18rem; margin: 0.6rem auto 0; border-radius: 0.6rem; }
path { stroke-linejoin: round; stroke-linecap: round; }
.flesh, .teeth { fill: light-dark(#eee7db, #38332c); stroke: light-dark(#9c9181, #857b6c); stroke-width: 1.4; }
.teeth { fill: light-dark(#fff, #d8d2c6); }
.tongue { fill: color-mix(in srgb, var(--kind) 42%, var(--card)); stroke: var(--kind); stroke-width: 1.8; }
.later { fill: none; stroke-dasharray: 4 4; }
.narrowing { fill: light-dark(#ffc72e55, #ffc72e33); stroke: light-dark(#b57f00, #ffd25e); stroke-width: 2; }
.air, .folds { fill: none; stroke: var(--kind); stroke-width: 2.4; }
.air { stroke-dasharray: 1 7; }
.leader { stroke: var(--muted-foreground); stroke-width: 0.8; }
text { font-size: 13px; text-anchor: middle; fill: var(--muted-foreground); }

.facts { display: grid; gap: 0; margin: 0.7rem 0 0; font-size: 0.92rem; }
.facts div { display: grid; grid-template-columns: 4.2rem 1fr; align-items: baseline; line-height: 1.45; }
dt { font-weight: 400; color: var(--muted-foreground); }
dd { margin: 0; font-weight: 600; overflow-wrap: anywhere; }

@media (prefers-reduced-motion: no-preference) {
  path { transition: d 0.35s ease, fill 0.35s, stroke 0.35s; }
  circle { transition: cx 0.35s ease, cy 0.35s ease; }
  .air { animation: flow 0.5s linear 8; }
  .vibrating { animation: buzz 0.09s linear 40 alternate; }
}

@keyframes flow { to { stroke-dashoffset: -8; } }
@keyframes buzz { to { translate: 0 1.5px; } }
