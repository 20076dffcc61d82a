.genes { display: grid; grid-template-columns: 3.2rem 13rem 1fr 13rem; align-items: end; gap: 0.2rem 0.7rem }
.genes > b, .result { margin-bottom: 0.4rem }
.gene { display: grid }
.gene small { font-size: 0.72rem }
.shared { line-height: 2rem; text-align: center }
.options, .shared { border-radius: 8px; background: var(--muted) }
.options { display: grid; grid-template-columns: minmax(0, 1fr) 2rem minmax(0, 1fr) }
button { display: block; height: 2rem; min-height: 0; padding: 0 0.3rem; overflow: hidden; border-radius: 8px; font-size: 0.82rem; text-align: center; text-overflow: ellipsis; white-space: nowrap }
button:enabled:hover { background: var(--rule) }
button[aria-pressed=true]:enabled { background: var(--ink); color: var(--sheet) }
.chance { display: grid; place-items: center }
button.chance[aria-pressed=true] { background: var(--rule); color: var(--ink) }

@media (width < 760px) {
  .genes { grid-template-columns: 3.2rem 1fr; grid-auto-flow: dense; margin-top: 0.5rem }
  .gene { grid-column: 1 / -1; grid-template-columns: subgrid; align-items: center }
}
