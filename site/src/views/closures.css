.fields { display: grid; grid-template-columns: repeat(3, minmax(0, 1fr)); gap: 0.75rem; }
#closure-effect { min-height: 2.6em; }
.closure { display: flex; align-items: baseline; justify-content: space-between; font-size: 0.95rem; }
