.face { flex: none; width: 3.8rem; height: 3.8rem; border-radius: 50%; background: var(--secondary) }
.person { stroke: var(--ink); stroke-width: 0.8; stroke-linecap: round; stroke-linejoin: round }
.trousers { fill: #6b6274 }
.coat-button { fill: #f4d98a }
.shoe { fill: var(--ink) }
.eyes { stroke-width: 2 }
