.bedroom { width: 100%; height: 11rem; border-radius: 10px; background: #f6ead2 }
.floor { fill: #e3cba2 }
.furniture { stroke: var(--ink); stroke-width: 0.8; stroke-linejoin: round }
.basket { fill: #4f9a8c }
.cushion { fill: #a8d5c8 }
.ramp { fill: #dcae6e }
.shelf { fill: #b98450 }
.food { fill: #8a5a33 }
.bowl { fill: #d5553f }
