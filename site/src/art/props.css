.prop { stroke: var(--ink); stroke-width: 0.8; stroke-linecap: round; stroke-linejoin: round }
.paint { fill: #c2503a }
.wood { fill: #d3a46a }
.jamb { fill: #efdfbd }
.brick { fill: #c98466 }
.brass { fill: #e8b940 }
.stone { fill: #c4bdb0 }
.glass { fill: #bfe6ee77 }
.biscuit { fill: #b9772f }
.cat { fill: #57505a }
.cat-eyes { stroke: #f4d95c; stroke-width: 1.4 }
.water { fill: #6fb2cf; stroke: none }
.ripple { fill: none; stroke: white }
.stalk { stroke: #35663c; stroke-width: 1.2 }
.leaf { fill: #4c8a4d; stroke: #35663c; stroke-width: 0.5 }
.fluff { fill: #a39c98; stroke: #7d7672; stroke-width: 1.6; stroke-dasharray: 0.2 2.2 }
.ringing { animation: ring 0.25s ease-in-out infinite alternate }

@keyframes ring { from { rotate: -18deg } to { rotate: 18deg } }

@media (prefers-reduced-motion: reduce) {
  .ringing { animation: none }
}
