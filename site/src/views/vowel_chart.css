svg { display: block; width: 100%; max-height: 25rem; margin-top: 0.5rem; }
line { stroke: color-mix(in srgb, var(--foreground) 25%, transparent); stroke-width: 1.2; }
text { dominant-baseline: central; }
.dot, .axis { fill: var(--muted-foreground); }
.axis { font-size: 13px; }
.letter { cursor: default; }
.letter circle { fill: var(--card); }
.letter text, .marker text { font-size: 20px; text-anchor: middle; translate: 0 -1px; }
.letter text { fill: var(--muted-foreground); }
.used { cursor: pointer; }
.used circle { fill: var(--kind-soft); stroke: var(--kind); }
.used text { fill: var(--kind); }
.marker circle { fill: var(--kind); stroke: var(--kind); stroke-width: 2.5; }
.marker text { font-size: 23px; fill: var(--card); }
.later circle { fill: var(--card); }
.later text { fill: var(--kind); }
.glide { stroke: var(--kind); stroke-width: 3; }
.shift { stroke: var(--kind); stroke-width: 2; stroke-dasharray: 3 3; }
.arrow { fill: none; stroke: var(--kind); stroke-width: 2.5; stroke-linecap: round; stroke-linejoin: round; }
