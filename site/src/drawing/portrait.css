svg { display: block; width: 100%; height: 100% }

.line, .seam { fill: none; stroke: #2a1a14; stroke-width: 2.4; stroke-linecap: round }
.seam { opacity: 0.28 }
