@import "stet/look";

@palette { color: #6b4423; gray: warm }

:root {
  color-scheme: light;
  --paper: #f3e8cd;
  --plate: #faf2dc;
  --wash: #eadcb8;
  --deep-wash: #e4d2a6;
  --ink: #43290f;
  --faded-ink: #715433;
  --rule: #bda578;
  --red-ink: #9c2a17;
  --green-ink: #3c5a2a;

  --background: var(--paper);
  --foreground: var(--ink);
  --card: var(--plate);
  --popover: var(--plate);
  --primary: #5a3718;
  --primary-text: var(--primary);
  --secondary: var(--deep-wash);
  --secondary-foreground: var(--ink);
  --destructive: var(--red-ink);
  --muted: var(--wash);
  --accent: var(--wash);
  --muted-foreground: var(--faded-ink);
  --border: var(--rule);
  --radius: 2px;
  --font-size: 16px;
  --font-sans: Baskerville, "Times New Roman", "Liberation Serif", serif;
  --font-heading: var(--font-sans);
}

body {
  color: var(--ink);
  line-height: 1.3;
}

/* Each flight has a wash by its place in the list, as each country does on a map that's tinted by hand. */
.tint-1 { --tint: #c3cdc4; }
.tint-2 { --tint: #e9c878; }
.tint-3 { --tint: #e5b3a0; }
.tint-4 { --tint: #c5c78c; }
.tint-5 { --tint: #d0b9bd; }
.tint-6 { --tint: #d6a873; }

h1, h2, h3 {
  margin: 0;
  font-weight: normal;
}

h1, h2 {
  text-transform: uppercase;
  letter-spacing: 0.16em;
}

h1 { font-size: 1.35rem; }
h2 { font-size: 0.85rem; }
h3 { font-size: 1.1rem; }
p { margin: 0; }

.aside {
  color: var(--faded-ink);
  font-style: italic;
}

.trouble, .costly { color: var(--red-ink); }
.free { color: var(--green-ink); }
.barred { color: var(--faded-ink); }

/* The data tables are ruled like the pages of an account book. */
.ruled { border: 0; background: none; --row-background: transparent; }
.ruled table { font-size: 0.95rem; }
.ruled th, .ruled td { height: auto; padding: 0.25rem 0.35rem; }
.ruled td.wrap { min-width: 5rem; }
.ruled th { background: none; color: var(--faded-ink); font-style: italic; font-weight: normal; }

/* Toasts go above the map, where they cover no unit that she may want to drag next. */
.toasts { --toasts-inset: 0 0 auto 0; width: min(29rem, 94vw); margin-inline: auto; }
.toast { padding-block: 0.3rem; border: 1px solid var(--ink); }
.toast [aria-label=Dismiss] { display: none; }  /* Each has a button that does what its × would. */
.toast[data-kind=error] { border: 2px solid var(--red-ink); background: #f6dfc8; color: var(--red-ink); }

[role=tab] { min-height: 0; padding-block: 0.3rem; }

/* A leaf is a plate that's mostly words. */
.leaf { display: flex; flex-direction: column; gap: 0.6rem; }

@media screen {
  .leaf { padding: 0.9rem 1.1rem; border: 3px double var(--ink); background: var(--plate); }
}

@media screen and (max-width: 600px) {
  h1 { font-size: 1.1rem; }
  [role=tablist] { gap: 0.5rem; justify-content: space-between; }
  [role=tab] { flex: 0 1 min-content; font-size: 0.95rem; line-height: 1.1; white-space: normal; }
}

@media print {
  :root { --background: white; }
  [role=tablist], .toasts { display: none; }
  tr { break-inside: avoid; }
}
