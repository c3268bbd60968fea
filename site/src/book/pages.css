nav { display: flex; align-items: center; gap: 0.5rem; height: 3rem; padding-inline: clamp(0.6rem, 3vw, 1.25rem); background: #2a1a12; color: var(--linen) }
nav button { flex: none; display: flex; align-items: center; gap: 0.35rem; width: auto; padding: 0.6rem 0.25rem; font-size: 0.875rem; text-decoration: underline; text-underline-offset: 3px; white-space: nowrap }
nav button:first-child { margin-inline-end: auto }
nav button:focus-visible { outline-color: var(--gold) }
bdi { text-transform: none; overflow-wrap: anywhere }
.damage { margin: 0; padding: 0.6rem 1rem; background: var(--gold); font-size: 0.9rem; text-align: center }
