header {
  display: flex;
  flex-wrap: wrap;
  align-items: center;
  justify-content: space-between;
  gap: 0.5rem 1rem;
  padding-bottom: 0.4rem;
  border-bottom: 1px solid var(--ink);
}

hgroup { display: block; }
hgroup p { margin: 0; font-size: 0.95rem; }
.plate { padding: 0; }
#scroll-hint { display: none; font-size: 0.9rem; text-align: center; }
figure { display: flex; flex-direction: column; justify-content: center; height: 100%; margin: 0; }
figcaption { margin-top: 0.2rem; font-size: 0.9rem; text-align: center; }

@media screen {
  .atlas {
    display: grid;
    grid-template: "header" "main" "west" "east" / minmax(0, 1fr);
    gap: 0.6rem 1.2rem;
    padding: 0.6rem 1rem;
  }

  header { grid-area: header; }
  main { grid-area: main; display: flex; flex-direction: column; gap: 0.4rem; min-height: 0; }
  .west { grid-area: west; padding-right: 3px; }
  .east { grid-area: east; display: flex; flex-direction: column; gap: 0.9rem; }
}

/* On a phone the map keeps a size that can be read, and says so if it then has to scroll sideways. */
@media screen and (max-width: 600px) {
  hgroup p { display: none; }
  .plate { overflow-x: auto; }
  .plate :global(#floor-plan), figure { min-width: 38rem; }
  main { container-type: inline-size; }

  @container (width < 38rem) {
    #scroll-hint { display: block; }
  }
}

/* A desk's screen holds the whole page, and each column scrolls by itself. */
@media screen and (min-width: 1100px) {
  .atlas {
    grid-template:
      "header header header" auto
      "west main east" minmax(0, 1fr) / 16.5rem minmax(0, 1fr) 20.5rem;
    max-width: 115rem;
    height: 100dvh;
    min-height: 38rem;
    margin-inline: auto;
  }

  /* The ledger's foot is shaded for as long as there's more below it. */
  .accounts {
    flex: 1;
    min-height: 0;
    background:
      linear-gradient(transparent, var(--paper) 50%) bottom / 100% 2rem no-repeat local,
      linear-gradient(transparent, #43290f55) bottom / 100% 1rem no-repeat;
  }

  .west, .accounts { overflow: hidden auto; padding: 3px; scrollbar-width: thin; }
  .plate { flex: 1; min-height: 0; overflow: auto; }
}

@media print {
  .west, .east { display: none; }
  header { margin-bottom: 0.75rem; }
}
