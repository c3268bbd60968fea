.signature { max-width: 100%; outline: none }
p { margin: 0; overflow-wrap: anywhere }
bdi { padding-inline: 0.2rem; color: var(--gold); font: italic 1.6rem var(--font-heading); white-space: pre-wrap }
button { min-height: 2.9rem; padding-inline: 1.5rem }
