@import "stet/look";

@palette { color: #b5432b; gray: warm }

/* The page is a picture book, so it stays on cream paper even on a dark device. */
:root {
  color-scheme: light;
  --ink: #3b2b27;
  --paper: #faf2e1;
  --sheet: #fffcf4;
  --rule: #e3d5ba;
  --good: #2c6e46;
  --bad: #ae3524;
  --secondary: #f0e4cb;
  --muted: #f5ecd9;
  --radius: 10px;
  --font-heading: "Iowan Old Style", "Palatino Linotype", Palatino, Georgia, "Liberation Serif", serif;
}

html, body { background: var(--paper); color: var(--ink) }
h1, h2, h3, p, ul, ol, figure { margin: 0 }
h1, h2, h3 { font-family: var(--font-heading); font-weight: 700 }
ul, ol { padding: 0; list-style: none }
h2 { font-size: 1.45rem }
h3 { font-size: 1.2rem }

.sheet { padding: 1rem 1.2rem; border: 1px solid var(--rule); border-radius: 16px; background: var(--sheet) }
.good { color: var(--good) }
.bad { color: var(--bad) }
