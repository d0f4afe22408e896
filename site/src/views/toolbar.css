.toolbar { display: flex; flex-wrap: wrap; align-items: center; gap: 0.35rem; }

@media print {
  .toolbar { display: none; }
}
