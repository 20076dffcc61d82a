@import "stet/look";

@palette { color: #b5432b; gray: warm }

/* The page is a picture book, so it stays on cream paper even on a dark device. */
:root {
  color-scheme: light;
  --ink: #3b2b27;
  --paper: #faf2e1;
  --sheet: #fffcf4;
  --rule: #e3d5ba;
  --good: #2c6e46;
  --bad: #ae3524;
  --radius: 10px;
  --font-heading: "Iowan Old Style", "Palatino Linotype", Palatino, Georgia, "Liberation Serif", serif;
}

html, body { background: var(--paper); color: var(--ink) }
