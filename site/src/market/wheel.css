.wheel { display: block; width: 100%; border-radius: 1rem; cursor: grab; touch-action: none; user-select: none }
.wheel.stroking { cursor: grabbing }

/* The handles show the focus, since it's they that the keys move. */
.wheel:focus { outline: none }
.wheel:focus-visible .handle circle { fill: var(--gold); stroke-width: 2.4 }

.handle { fill: none; stroke: var(--ink); stroke-width: 1.6; stroke-linecap: round; stroke-linejoin: round }
.handle circle { fill: var(--paper) }
.knob { cursor: ns-resize }

.spin { fill: none; stroke: #d9d3c7; stroke-width: 1.5; stroke-dasharray: 9 16; animation: spin 2s linear infinite }

@keyframes spin { to { stroke-dashoffset: 100 } }
