.margin {
  display: grid;
  grid-template-columns: repeat(auto-fill, minmax(15rem, 1fr));
  gap: clamp(0.35rem, 7vh - 2.2rem, 1.8rem) 1.5rem;
}

header, .key { grid-column: 1 / -1; }
header { border-bottom: 3px double var(--rule); padding-block: 0.5rem 0.3rem; }
h3 { font-style: italic; font-size: 1.2rem; overflow-wrap: anywhere; }

.heading { display: flex; flex-wrap: wrap; align-items: baseline; gap: 0 0.4rem; }
.when { flex: 1; color: var(--faded-ink); font-size: 0.85rem; white-space: nowrap; }
.late .when, .late select { color: var(--red-ink); font-weight: bold; }

select {
  margin-left: auto;
  width: 5.9rem;
  height: 1.6rem;
  min-height: 0;
  padding: 0 1.2rem 0 0.4rem;
  border-color: var(--rule);
  background-color: transparent;
  font-size: 0.85rem;
}

ol {
  display: grid;
  grid-template-columns: repeat(5, minmax(0, 1fr));
  gap: 7px 4px;
  margin: 0.35rem 0 0;
  padding: 0;
  list-style: none;
}

li { margin: 0; }

.ticket {
  position: relative;
  display: grid;
  gap: 0;
  width: 100%;
  padding: 0.2rem 0;
  border: 1px solid var(--ink);
  border-radius: 0;
  background: var(--tint);
  line-height: 1.1;
  text-align: center;
  white-space: nowrap;
  cursor: grab;
  user-select: none;
}

.ticket[aria-pressed=true] { box-shadow: 0 0 0 1px var(--paper), 0 0 0 3px var(--ink); }
.container { border-radius: 8px; }
.turn { font-size: 1.1rem; font-weight: bold; }
.turn small { margin-left: 0.35rem; color: inherit; font-size: 0.75rem; font-weight: normal; }
.where { font-size: 0.85rem; }
.where b { color: #7d1a0a; }
.unparked { border-style: dashed; background: var(--plate); font-style: italic; }
.unparked .where { font-size: 0.78rem; line-height: 0.935rem; }
.conflict, .conflict b { background: var(--red-ink); color: var(--plate); }

.cold {
  position: absolute;
  top: -7px;
  right: -3px;
  display: flex;
  padding: 1px;
  border: 1px solid;
  border-radius: 50%;
  background: #eef3ea;
  color: #35565c;
  font-size: 0.65rem;
}

.key { display: flex; flex-wrap: wrap; gap: 0 0.8rem; font-size: 0.85rem; }
