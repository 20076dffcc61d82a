.in-spring { --sky: #d6ecef; --hills: #bcd9a6; --lawn: #9cc67e; --leaves: #f6c9d2; --falling: #fbdde3 }
.in-summer { --sky: #b9e2f3; --hills: #a9d08d; --lawn: #8abd66; --leaves: #6ba65c; --falling: transparent }
.in-autumn { --sky: #f7e0bd; --hills: #d9c58a; --lawn: #bdb56b; --leaves: #dd8440; --falling: #d9763a }
.in-winter { --sky: #b9c8de; --hills: #dde5f0; --lawn: #f7f9fc; --falling: white }

.backdrop { position: absolute; inset: 0; width: 100%; height: 100% }
.backdrop * { transition: fill 0.6s }
.sky { fill: var(--sky) }
.sun { fill: #fff0b3 }
.clouds { fill: white; opacity: 0.75 }
.skyline { fill: color-mix(in srgb, var(--sky) 82%, #4a5a78) }
.hills { fill: var(--hills) }
.lawn { fill: var(--lawn) }
.leaves { fill: var(--leaves) }
.trunk { fill: none; stroke: #94745a; stroke-width: 12; stroke-linecap: round }
.fence { fill: color-mix(in srgb, var(--hills) 40%, #fffaf0) }
.in-winter .fence { fill: #c9c3c4 }
.lights path { fill: none; stroke: #44584a; stroke-width: 1.5 }
.falling { fill: var(--falling); animation: fall 7s linear infinite }

@keyframes fall {
  from { translate: 20px -50px; opacity: 0 }
  20%, 80% { opacity: 1 }
  to { translate: -20px 50px; opacity: 0 }
}

@media (prefers-reduced-motion: reduce) {
  .falling { animation: none }
}
