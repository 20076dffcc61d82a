.visit { width: min(58rem, 100vw - 1rem); max-width: none; padding: clamp(0.7rem, 2vw, 1.2rem); background: var(--sheet); color: var(--ink) }
.visit[open] { display: grid; grid-template-columns: minmax(0, 1fr); gap: 0.7rem }
h2 { overflow-wrap: anywhere }
.results { display: grid; grid-template-columns: repeat(auto-fit, minmax(12rem, 1fr)); gap: 0 1.6rem }
footer { display: flex; flex-wrap: wrap; align-items: center; justify-content: end; gap: 0.5rem; margin: 0 }
.caption { flex: 1 1 18rem; min-height: 2.6em; align-content: center; color: var(--ink); font: 1.15rem/1.3 var(--font-heading) }
.replay { min-width: 7rem }

/* The buttons stay on one line, so that none takes another's place. A long name wraps instead. */
.choices { display: grid; grid-auto-flow: column; align-items: center; gap: 0.5rem }
.choices .primary { height: auto; padding-inline: 0.5rem; white-space: normal; overflow-wrap: anywhere }
