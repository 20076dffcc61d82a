.sky { fill: #d3ebf2 }
.hills { fill: #c5deb0 }
.cloud { fill: white }
.house { filter: contrast(0.6) brightness(1.22) }
.pond { fill: #6fb2cf }
.grass { fill: #9cc67e }
.stripes { stroke-width: 500; stroke-dasharray: 9 }
.skirting { fill: #fffaf0 }
.boards { fill: #dcbf92 }
.window { fill: #bfe2ee; stroke: #fffaf0; stroke-width: 3 }
