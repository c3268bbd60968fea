header { display: grid; grid-template-columns: minmax(0, 28rem) minmax(0, 21rem); align-items: center; justify-content: center; gap: 0 2rem; padding: 1.5rem 1rem 2.5rem; background: var(--ink); color: var(--linen) }
header .eyebrow { color: #ffd977 }
h1 { margin: 0.8rem 0 1rem; font-size: clamp(2.2rem, 6vw, 3.8rem); font-style: italic; font-weight: 400; line-height: 1.05; white-space: pre-wrap; overflow-wrap: anywhere; outline: none }
.summary { margin: 0; font-size: 1.1rem }
.average { justify-self: center; width: min(100%, 21rem); background: radial-gradient(closest-side, #7a5a3e, var(--ink)) }
.line { fill: none; stroke-linejoin: round }

section { max-width: 66rem; margin: 0 auto; padding: 3rem clamp(0.6rem, 3vw, 1.5rem) 0.5rem }
section:last-of-type { padding-bottom: 3.5rem }
h2 { margin: 0; font-size: clamp(1.7rem, 4vw, 2.2rem); font-weight: 400 }
h2 + p { max-width: 46rem; margin: 0.4rem 0 1.2rem; color: var(--faded-ink) }

@media (max-width: 640px) {
  header { grid-template-columns: minmax(0, 1fr); padding-top: 2.5rem; text-align: center }
  .average { width: min(100%, 17rem) }
}
