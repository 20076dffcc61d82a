.coat-ginger { --coat: #eb9a4d; --patch: #b45f27 }
.coat-chocolate { --coat: #96664a; --patch: #5d3b2a }
.coat-cream { --coat: #f7e3ba; --patch: #c39457 }
.coat-slate { --coat: #98a7b8; --patch: #5a6a80 }
.coat-honey { --coat: #efbf5c; --patch: #b9802c }
.coat-russet { --coat: #c9683f; --patch: #6b3424 }
.coat-snow { --coat: #fffaf0; --patch: #57505a }
.coat-lilac { --coat: #c4aecb; --patch: #846a92 }

.portrait { display: block; width: 100%; height: 100%; overflow: visible }
.figure { fill: none; stroke-linecap: round; stroke-linejoin: round }

.leg { stroke: var(--coat); stroke-width: 3.6 }
.leg.far { stroke: color-mix(in srgb, var(--coat) 62%, var(--patch)) }
.leg.sock { stroke: #fffaf0 }
.leg.ink { stroke: var(--ink); stroke-width: 5.2 }
.neck { stroke: var(--coat); stroke-width: 10 }
.neck.ink { stroke: var(--ink); stroke-width: 11.6 }
.tail { stroke: var(--coat); stroke-width: 2.8; animation: wag 0.5s ease-in-out infinite alternate }
.tail .ink { stroke: var(--ink); stroke-width: 4.4 }
.glum .tail { animation: none }

.torso, .skull, .ear { fill: var(--coat); stroke: var(--ink); stroke-width: 1.6; paint-order: stroke }
.ear, .patch { fill: var(--patch) }
.line { stroke: var(--ink); stroke-width: 0.7 }
.nose, .eye { fill: var(--ink) }
.eye { transform-box: fill-box; transform-origin: center; animation: blink 5.3s infinite }
.white { fill: white; stroke: var(--ink); stroke-width: 0.4 }
.tongue { fill: #ee7f86; stroke: var(--ink); stroke-width: 0.5 }
.collar { stroke: #c2412d; stroke-width: 2.6 }
.tag { fill: #f4c542; stroke: var(--ink); stroke-width: 0.5 }

@keyframes wag { from { rotate: -10deg } to { rotate: 16deg } }
@keyframes blink { 0%, 95%, 100% { scale: 1 1 } 97.5% { scale: 1 0.1 } }

@media (prefers-reduced-motion: reduce) {
  .tail, .eye { animation: none }
}
