.help { width: min(46rem, 100vw - 1rem); max-width: none; background: var(--sheet) }
.help[open] { display: grid; gap: 0.7rem }
header { display: flex; align-items: start; justify-content: space-between; gap: 1rem; margin: 0 }
p, h2, figcaption { color: var(--ink) }
p b { font: 700 1.1rem var(--font-heading) }
.diagrams { display: grid; grid-template-columns: repeat(auto-fit, minmax(6rem, 1fr)); gap: 0.6rem; text-align: center }
path { fill: none; stroke: var(--primary); stroke-dasharray: 3 2 }
