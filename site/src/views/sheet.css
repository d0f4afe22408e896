header { display: flex; align-items: center; justify-content: space-between; }
.caution { font-weight: bold; }
.leaf :global(.wrap) { min-width: 5rem; }
.tick-box { display: inline-block; width: 0.8rem; height: 0.8rem; border: 1px solid var(--ink); }

@media print {
  button { display: none; }
}
