header { display: flex; align-items: center; justify-content: space-between; }
.caution { font-weight: bold; }
.leaf :global(table) { font-size: 0.88rem; }
.leaf :global(.wrap) { overflow-wrap: anywhere; }
.tick-box { display: inline-block; width: 0.8rem; height: 0.8rem; border: 1px solid var(--ink); }

@media print {
  button { display: none; }
  .leaf :global(td:not(.wrap)) { white-space: nowrap; }
}
