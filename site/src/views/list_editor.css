.editor { flex-flow: row wrap; align-items: start; gap: 0.8rem 1rem; }
.field { flex: 3 1 19rem; min-width: 0; --code-min-height: 12rem; --code-max-height: max(16rem, 100dvh - 10.5rem); }
.field :global(.is-marked) { background: #9c2a1730; }
.notes { flex: 2 1 14rem; display: grid; gap: 0.6rem; min-width: 0; font-size: 0.95rem; }
.buttons { display: flex; flex-wrap: wrap; gap: 0.4rem; }
.buttons button { flex: auto; }

#findings { display: grid; gap: 0.3rem; padding: 0.5rem 0.65rem; border: 1px solid; overflow-wrap: anywhere; }
#findings.trouble { background: #f6dfc8; }

.explanation { display: grid; grid-template-columns: minmax(0, 1fr); gap: 0.35rem; font-size: 0.9rem; }
h2 { border-bottom: 3px double var(--rule); }
pre { margin: 0; padding: 0.3rem 0.4rem; font-size: 0.72rem; }
