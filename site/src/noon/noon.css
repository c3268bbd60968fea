header, footer { display: grid; grid-template-columns: minmax(0, 1fr); justify-items: center; gap: 1rem; padding: 3rem 1rem; background: var(--ink); color: var(--linen); text-align: center }
header .eyebrow { color: #ffd977 }
h1 { margin: 0; font-size: clamp(2.2rem, 6vw, 3.8rem); font-style: italic; font-weight: 400; line-height: 1.05; outline: none }
.secret { max-width: 38rem; margin: 0; font-size: 1.1rem }
footer p { margin: 0; font: italic 1.5rem var(--font-heading) }
footer > :global(button) { min-height: 2.9rem; padding-inline: 1.5rem }

section { max-width: 66rem; margin: 0 auto; padding: 3rem clamp(0.6rem, 3vw, 1.5rem) 0.5rem }
section:last-of-type { padding-bottom: 3.5rem }
h2 { margin: 0; font-size: clamp(1.7rem, 4vw, 2.2rem); font-weight: 400 }
h2 + p { max-width: 46rem; margin: 0.4rem 0 1.2rem; color: var(--faded-ink) }
