svg { display: block; width: 100%; min-height: 0; fill: var(--ink); user-select: none; }

.sheet { fill: var(--plate); stroke: var(--ink); }
.meridian { stroke: var(--rule); stroke-width: 0.6; }
.hour { font-size: 15px; text-anchor: middle; fill: var(--faded-ink); }
.letter { font-size: 18px; font-weight: bold; text-anchor: middle; }
.room { fill: #bda57826; stroke: var(--faded-ink); stroke-width: 0.6; stroke-dasharray: 2 2; }
.room.cool { fill: #9db5a655; }
.shut { fill: #9c2a1733; stroke: var(--red-ink); }
.closed-end { stroke: var(--ink); stroke-width: 2; }
.now { stroke: var(--red-ink); stroke-dasharray: 5 3; pointer-events: none; }

.bed { cursor: pointer; }
.bed polygon { fill: var(--tint); stroke: var(--ink); stroke-width: 0.8; }
.bed text { font-size: 13px; font-weight: bold; paint-order: stroke; stroke: var(--tint); stroke-width: 2; }
.cramped .code { font-size: 0; }
.buried polygon { stroke: var(--red-ink); stroke-width: 2; }
.buried text { fill: #7d1a0a; }
.held polygon { stroke-width: 2.5; filter: drop-shadow(0 0 4px var(--ink)); }

/* An edge of its flight's tint parts a conflict from any that it touches. That goes under the red,
   or it would hide a short stay's. */
.conflict polygon { fill: var(--red-ink); stroke: var(--tint); stroke-width: 3; paint-order: stroke; }
.conflict text { fill: var(--plate); stroke: var(--red-ink); }
