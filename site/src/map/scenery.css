.sea { fill: url(#waves); }
.waterline { fill: none; stroke: var(--faded-ink); stroke-width: 0.6; }
.border { fill: none; stroke: var(--ink); stroke-width: 7; }
.border-ticks { fill: none; stroke: var(--plate); stroke-width: 4.5; stroke-dasharray: 31.4; }
.land { fill: var(--plate); stroke: var(--ink); stroke-width: 2.5; }
.frontier { stroke: var(--faded-ink); stroke-dasharray: 8 3 1 3; }
.cool-room { fill: #e2e6d6; stroke: var(--ink); stroke-width: 2.5; }
.engraving { fill: none; stroke: var(--faded-ink); stroke-width: 0.5; opacity: 0.5; }
.outline { fill: var(--plate); stroke: var(--ink); stroke-width: 0.8; }
.hachure { fill: none; stroke: var(--ink); stroke-width: 0.7; }
.solid { fill: var(--ink); }
.region { font-size: 14px; letter-spacing: 3px; }
.strait { font-size: 17px; font-style: italic; letter-spacing: 20px; fill: var(--faded-ink); }
.note { font-size: 13px; font-style: italic; fill: var(--faded-ink); }
