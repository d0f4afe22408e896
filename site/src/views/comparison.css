#verdict { font-size: 1.2rem; font-style: italic; text-align: center; }
.pair { display: grid; grid-template-columns: repeat(auto-fit, minmax(14rem, 1fr)); gap: 1rem; }

h2 { padding-bottom: 0.2rem; border-bottom: 3px double var(--rule); text-align: center; }
h2 small { line-height: 1; letter-spacing: 0; text-transform: none; }
dl { display: flex; align-items: end; justify-content: space-around; gap: 0.3rem; margin: 0.3rem 0; text-align: center; }
dl div { display: block; }
dt { font-size: 0.85rem; }
dd { margin: 0; font-size: 1.5rem; line-height: 1.1; }
