.stage { display: block; width: 100%; max-height: 56vh; aspect-ratio: 2; border: 2px solid var(--ink); border-radius: 14px }
.dimension path { fill: none; stroke: var(--ink); stroke-width: 0.5 }
.dimension .level { stroke-dasharray: 2 1.5 }
.dimension text { fill: var(--ink); stroke: var(--sheet); stroke-width: 0.4em; stroke-linejoin: round; paint-order: stroke; font-weight: 700; dominant-baseline: central }
.feeling { stroke: var(--ink); stroke-width: 0.7; stroke-linecap: round; stroke-linejoin: round }
.heart { fill: #e8566a }
.rain { fill: #a9b3c2 }

@media (prefers-reduced-motion: no-preference) {
  .stage { animation: cut 0.35s }
  .feeling { animation: pop 0.35s }
}

@keyframes cut { from { opacity: 0.2 } }
@keyframes pop { from { scale: 0 } 70% { scale: 1.4 } }
