.parade { width: min(100%, 70rem); overflow-x: auto }
svg { display: block; width: 100% }
.arrow { fill: none; stroke-width: 9; stroke-linejoin: round; stroke-dasharray: 1; animation: draw 0.9s ease-in-out backwards }

@keyframes draw { from { stroke-dashoffset: 1 } }

@media (max-width: 700px) {
  .arrow { stroke-width: 20 }
}
