.cartouche {
  display: grid;
  gap: 0.5rem;
  padding: 0.8rem 0.9rem;
  border: 1px solid var(--ink);
  outline: 1px solid var(--rule);
  outline-offset: -5px;
  background: var(--plate);
  font-size: 0.95rem;
}

header { display: flex; align-items: center; gap: 0.4rem; }
h2 { text-align: center; }
h3 { flex: 1; overflow-wrap: anywhere; }
h3 b { padding: 0 0.3rem; background: var(--tint); white-space: nowrap; }
header button { flex: none; }
#number { color: var(--faded-ink); font-size: 0.85rem; }

.lanes { display: grid; grid-template-columns: repeat(4, minmax(0, 1fr)); gap: 4px; }

.choice {
  display: grid;
  gap: 0;
  padding: 0.15rem 0;
  border: 1px solid;
  line-height: 1.15;
  text-align: center;
}

.choice span { font-size: 0.85rem; white-space: nowrap; }
.choice.free { background: #dde2bd; }
.choice.barred { border-style: dotted; font-style: italic; }
.choice.present { background: var(--ink); color: var(--plate); }

.buttons { display: flex; gap: 0.4rem; }
.buttons button { flex: auto; }
#advice { font-size: 1rem; font-style: italic; }

#swap { display: flex; align-items: end; gap: 0.4rem; }
#swap label { flex: 1; gap: 0.1rem; min-width: 0; font-size: inherit; font-weight: normal; }
#swap select { height: 1.75rem; min-height: 0; padding-block: 0; border-color: var(--rule); font-size: 0.9rem; }

/* In one column the card would be far below the map, so it stays on the screen instead. */
@media screen and (max-width: 1099px) {
  .open {
    position: fixed;
    z-index: 5;
    inset: auto 0 0 auto;
    width: min(100%, 26rem);
    max-height: 100dvh;
    overflow-y: auto;
    box-shadow: 0 0 14px #43290f66;
  }
}
