.toolbar { display: flex; flex-wrap: wrap; align-items: center; gap: 0.35rem; }
[aria-pressed=true] { background: var(--primary); color: var(--plate); }

@media print {
  .toolbar { display: none; }
}
