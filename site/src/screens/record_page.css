.page { display: grid; gap: 0.6rem }
.page :global(.chart) { --bar-height: 1rem; row-gap: 0.1rem }
svg { width: 100%; height: 8rem; border-radius: 10px; background: #f6ead2 }
text { fill: var(--ink); text-anchor: middle }
li { margin: 0; font-size: 0.82rem }
footer { display: flex; align-items: center; gap: 0.7rem }
footer p { flex: 1 }
