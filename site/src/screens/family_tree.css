/* The frame leaves some of the window to scroll the page by. Its buttons have a strip below it. */
.tree { height: clamp(13rem, min(100svh - 14rem, 110vw), 35rem); padding-bottom: 3rem; overflow: clip; border: 1px solid var(--rule); border-radius: 16px; background: var(--muted) }
.tree :global(.zoomable-buttons) { top: calc(100% + 1.5rem); bottom: auto; translate: 0 -50% }
.tree :global(.zoomable-frame) { border-radius: 15px 15px 0 0; box-shadow: 0 1px var(--rule) }
.tree :global(.zoomable-fit) { width: fit-content; margin-inline: auto }
svg { display: block }

/* A whole family of wagging tails would keep the browser busy. */
svg :global(.tail), svg :global(.eye) { animation: none }

.descent { fill: none; stroke: #b09a72; stroke-width: 1.5 }
.descent.traced { stroke: var(--primary); stroke-width: 2.5 }
.relative { cursor: pointer }
.relative:focus:not(:focus-visible) { outline: none }
rect { fill: var(--sheet); stroke: #d5c4a3 }
.placed rect { fill: #e6f1da }
.traced rect, .relative:hover rect { stroke: var(--ink); stroke-width: 2 }
.home-mark { fill: var(--good) }
text { fill: var(--ink); font: 700 13px var(--font-heading); text-anchor: middle }
