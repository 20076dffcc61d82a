.visit { width: min(58rem, 100vw - 1rem); max-width: none; max-height: calc(100% - 1rem); padding: clamp(0.7rem, 2vw, 1.2rem); background: var(--sheet); color: var(--ink) }
.visit[open] { display: flex; flex-direction: column; gap: 0.7rem }
h2, .caption { overflow-wrap: anywhere }

/* When room is short, the list gives way first and scrolls, and then the picture shrinks. */
.results { display: grid; flex-shrink: 1000; grid-template-columns: repeat(auto-fit, minmax(min(12rem, 100%), 1fr)); align-content: start; gap: 0 1.6rem; min-height: 3rem; overflow-y: auto }
.visit :global(.stage) { min-height: 0 }

footer { display: flex; flex-wrap: wrap; align-items: center; justify-content: end; gap: 0.5rem; margin: 0 }
.caption { flex: 1 1 18rem; min-height: 2.6em; align-content: center; color: var(--ink); font: 1.15rem/1.3 var(--font-heading) }
.replay { min-width: 7rem }

/* The buttons stay on one line, so that none takes another's place. A long name wraps instead. */
.choices { display: grid; grid-auto-flow: column; align-items: center; gap: 0.5rem }
.choices .primary { height: auto; padding-inline: 0.5rem; white-space: normal; overflow-wrap: anywhere }

/* No move is made during a visit, so a toast is old news, and would cover the buttons. */
.visit :global(.toast) { display: none }

/* In a short, wide window, the list goes beside the picture. */
@media (height < 30rem) and (width >= 34rem) {
  .visit[open] { display: grid; grid-template: auto minmax(0, 1fr) auto / minmax(0, 1fr) 13rem; gap: 0.4rem 0.7rem; padding: 0.6rem 0.7rem }
  .visit :global(.stage) { max-height: 100% }
  h2, footer { grid-column: 1 / -1 }
  h2 { font-size: 1.1rem }
  .caption { flex-basis: 10rem; font-size: 1rem }
}
