header { grid-template-columns: minmax(0, 28rem) minmax(0, 21rem); align-items: center; justify-content: center; gap: 0 2rem; padding: 1.5rem 1rem 2.5rem }
header.banner h1 { margin: 0.8rem 0 1rem; white-space: pre-wrap; overflow-wrap: anywhere }
.summary { margin: 0; font-size: 1.1rem }
.average { justify-self: center; width: min(100%, 21rem); background: radial-gradient(closest-side, #7a5a3e, var(--ink)) }
.line { fill: none; stroke-linejoin: round }

@media (max-width: 640px) {
  header { grid-template-columns: minmax(0, 1fr); padding-top: 2.5rem; text-align: center }
  .average { width: min(100%, 17rem) }
}
