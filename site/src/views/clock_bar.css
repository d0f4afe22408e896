.clock { display: grid; grid-template-columns: minmax(0, 1fr); }
.dial { display: flex; align-items: center; gap: 0.15rem; min-height: 2.5rem; }
.dial button { flex: none; }
#time { margin-inline: 0.4rem 0.8rem; font-size: 1.8rem; font-weight: normal; }
#latest { font-size: 0.95rem; font-style: italic; line-height: 1.15; }

/* A scale is inset by half of the slider's thumb, so that its marks line up with the thumb. */
.scale { position: relative; margin-inline: 8px; }
.scale > * { position: absolute; }
.flights { height: 1.05rem; }
.daggers { height: 0.65rem; }
.hours { height: 1rem; color: var(--faded-ink); font-size: 0.8rem; }
.hours span, .dagger { transform: translateX(-50%); }
.dagger { bottom: -0.4rem; font-size: 0.9rem; }

.flight {
  overflow: hidden;
  border-left: 1px solid var(--ink);
  background: var(--tint);
  font-size: min(0.75rem, 2.4vw);
  text-align: center;
}

input {
  position: relative;
  width: 100%;
  height: 20px;
  min-height: 0;
  margin: 0;
  appearance: none;
  background:
    repeating-linear-gradient(90deg, var(--ink) 0 calc(100% / 12), var(--plate) 0 calc(100% / 6))
      center / calc(100% - 16px) 5px no-repeat,
    linear-gradient(var(--ink), var(--ink)) center / calc(100% - 14px) 7px no-repeat;
  cursor: ew-resize;
}

input::-webkit-slider-thumb {
  width: 16px;
  height: 16px;
  appearance: none;
  border: 2px solid var(--plate);
  border-radius: 50%;
  background: var(--red-ink);
  box-shadow: 0 0 0 1px var(--ink);
}

input::-moz-range-thumb {
  width: 12px;
  height: 12px;
  border: 2px solid var(--plate);
  background: var(--red-ink);
  box-shadow: 0 0 0 1px var(--ink);
}

@media (max-width: 600px) {
  .dial { min-height: 3.5rem; }
}

@media print {
  .clock { display: none; }
}
