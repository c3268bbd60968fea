.mornings { display: grid; grid-template-columns: repeat(auto-fill, minmax(min(22rem, 100%), 1fr)); gap: 1rem; margin: 0; padding: 0; list-style: none; outline: none }
li { display: grid; grid-template-columns: clamp(6rem, 24vw, 8rem) minmax(0, 1fr); margin: 0; border: 1px solid var(--rule); border-radius: 0.8rem; background: var(--paper); overflow: hidden }
svg { width: 100%; height: 100%; background: radial-gradient(ellipse at 50% 55%, #7a5a3e, var(--ink) 72%) }
.line { fill: none; stroke-width: 5; stroke-linejoin: round }

.about { align-self: center; padding: 0.8rem clamp(0.7rem, 2vw, 1.1rem) }
h3 { margin: 0 0 0.2rem; font-size: 1.3rem; font-style: italic; font-weight: 400 }
p { margin: 0; color: var(--faded-ink); font-size: 0.875rem }
.choices { display: flex; flex-wrap: wrap; gap: 0.1rem; margin-top: 0.7rem }
.choices > :global(button) { padding-inline: 0.5rem; font-size: 0.85rem }
.open { background: var(--ink); color: var(--paper) }
