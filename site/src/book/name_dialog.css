.naming { width: min(27rem, 100% - 1.5rem); background: var(--paper); color: var(--ink); text-align: start }
form { display: grid; grid-template-columns: minmax(0, 1fr); gap: 0.4rem }
h2 { margin: 0; font-size: 1.6rem; font-style: italic; font-weight: 400 }
p { margin: 0 0 0.6rem; color: var(--faded-ink); overflow-wrap: anywhere }
small { color: var(--faded-ink) }

/* The button is beside the field, and a refusal above it, where the list of names can't cover them. */
.line { display: grid; grid-template-columns: minmax(0, 1fr) auto; gap: 0.5rem }
.line button { grid-area: 1 / 2 }
.refusal { margin: 0; color: var(--rust); font-weight: 600 }
.cancel { justify-self: end }
button { min-width: 5.2rem }
