@import "stet/look";

@palette { color: #b5432b; gray: warm }

/* The page is a picture book, so it stays on cream paper even on a dark device. */
:root {
  color-scheme: light;
  --ink: #3b2b27;
  --paper: #faf2e1;
  --sheet: #fffcf4;
  --rule: #e3d5ba;
  --good: #2c6e46;
  --bad: #ae3524;
  --radius: 10px;
  --font-heading: "Iowan Old Style", "Palatino Linotype", Palatino, Georgia, "Liberation Serif", serif;
}

/* These warm up the look's greys. They have no dark versions, since the page is always light. */
body {
  --background: var(--sheet);
  --muted: #f5ecd9;
  --secondary: #f0e4cb;
  --accent: #e5d4b2;
  --muted-foreground: #5f5148;
  --input: #7d6f60;
}

html, body { background: var(--paper); color: var(--ink) }
h1, h2, h3, p, ul, ol, figure { margin: 0 }
h1, h2, h3 { font-family: var(--font-heading); font-weight: 700 }
ul, ol { padding: 0; list-style: none }
h2 { font-size: 1.45rem; overflow-wrap: anywhere }
h3 { font-size: 1.2rem }

.sheet { padding: 1rem 1.2rem; border: 1px solid var(--rule); border-radius: 16px; background: var(--sheet) }
.good { color: var(--good) }
.bad { color: var(--bad) }
.lead { font: 1.08rem/1.3 var(--font-heading) }
.blank { padding: 3rem 1rem; font: italic 1.15rem var(--font-heading); text-align: center }

/* A tile is a dog or a pair to choose. */
.tile { display: grid; flex: 0 0 8.6rem; grid-template-columns: minmax(0, 1fr); justify-items: center; align-content: start; gap: 0.15rem; padding: 0.5rem 0.6rem 0.35rem; border: 1px solid var(--rule); border-radius: 12px; background: var(--sheet); text-align: center }
.tile:enabled:hover { border-color: var(--ink) }
.tile[aria-pressed=true] { border-color: var(--ink); background: #fdeec6; box-shadow: 0 0 0 1px var(--ink) }
.tile b { font: 700 1rem var(--font-heading); overflow-wrap: anywhere }

/* In a high-contrast theme, a chosen tile has the same colours as the rest, and a thick edge. */
@media (forced-colors: active) {
  .tile[aria-pressed=true] { forced-color-adjust: auto; border: 4px solid Highlight; background: ButtonFace; color: ButtonText }
}
