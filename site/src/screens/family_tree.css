.tree { overflow: hidden; border: 1px solid var(--rule); border-radius: 16px; background: var(--muted) }
svg { display: block; width: 100% }

/* A whole family of wagging tails would keep the browser busy. */
svg :global(.tail), svg :global(.eye) { animation: none }

.descent { fill: none; stroke: #b09a72; stroke-width: 1.5 }
.descent.traced { stroke: var(--primary); stroke-width: 2.5 }
.relative { cursor: pointer }
.relative:focus:not(:focus-visible) { outline: none }
rect { fill: var(--sheet); stroke: #d5c4a3 }
.placed rect { fill: #e6f1da }
.traced rect, .relative:hover rect { stroke: var(--ink); stroke-width: 2 }
.home-mark { fill: var(--good) }
text { fill: var(--ink); font: 700 13px var(--font-heading); text-anchor: middle }
