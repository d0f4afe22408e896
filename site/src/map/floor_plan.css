svg {
  display: block;
  width: 100%;
  height: 100%;
  fill: var(--ink);
  text-anchor: middle;
  user-select: none;
}

.letter { font-size: 20px; font-weight: bold; }
.used { font-size: 13px; text-anchor: end; fill: var(--faded-ink); }
.used.over { fill: var(--red-ink); font-weight: bold; }
.bed { fill: url(#rollers); }
.rails { fill: transparent; stroke: var(--ink); stroke-width: 1.6; }
.shut { fill: url(#hatching); stroke: var(--red-ink); stroke-width: 3; }
.closed { font-size: 13px; font-style: italic; fill: var(--red-ink); }

.aircraft { fill: var(--plate); stroke: var(--ink); stroke-linejoin: round; transition: opacity 0.6s; }
.wing { fill: var(--tint); }
.flown .aircraft { opacity: 0.25; }
.city { font-size: 20px; font-style: italic; letter-spacing: 1px; }
.city.long { font-size: 18px; letter-spacing: 0; }
.stage { font-size: 14px; }
.city, .stage { paint-order: stroke; stroke: #ebe1c3; stroke-width: 5; }
