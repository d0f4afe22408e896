.ledger { display: grid; grid-template-columns: minmax(0, 1fr); gap: 0.6rem; }

header {
  display: flex;
  align-items: baseline;
  justify-content: space-between;
  border-bottom: 3px double var(--rule);
}

#total { font-size: 1.4rem; font-style: italic; }
#unparked, #warming { font-size: 0.95rem; }
#warming { font-style: italic; }

#conflicts {
  display: grid;
  gap: 0.35rem;
  padding: 0.5rem 0.65rem;
  border: 1px solid var(--red-ink);
  background: #f6dfc8;
  color: var(--red-ink);
  font-size: 0.95rem;
}

#conflicts h3 { font-weight: bold; }

.clear {
  padding: 1rem;
  border: 3px double;
  color: var(--green-ink);
  font-size: 1.15rem;
  font-style: italic;
  text-align: center;
}
