.piece { cursor: grab; }
.body { fill: var(--tint); stroke: var(--ink); }
.net { fill: url(#net); }
.name { font-size: 15px; font-weight: bold; }
.due { font-size: 14px; }
.turn { font-size: 10px; }
.name, .due { paint-order: stroke; stroke: var(--tint); stroke-width: 4; stroke-linejoin: round; }
.snowflake { fill: #eef3ea; stroke: #35565c; }

.buried .body { stroke: var(--red-ink); stroke-width: 2.5; }
.buried .due { fill: #7d1a0a; font-weight: bold; }
.conflict .body { fill: var(--red-ink); }
.conflict text, .conflict .due { fill: var(--plate); stroke: none; }

.unbuilt .body { fill: var(--tint); fill-opacity: 0.22; stroke-width: 0.8; stroke-dasharray: 2 3; }
.unbuilt .net { opacity: 0; }
.unbuilt .name { fill: var(--faded-ink); stroke: none; font-weight: normal; font-style: italic; }

.held .body { stroke-width: 3; filter: drop-shadow(0 0 5px var(--ink)); }

@media (prefers-reduced-motion: no-preference) {
  .piece { transition: transform 0.45s ease-in-out; }
  rect { transition: 0.45s ease-in-out; transition-property: x, y, width, height; }
}
