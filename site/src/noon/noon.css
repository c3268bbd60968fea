header, footer { grid-template-columns: minmax(0, 1fr); padding: 3rem 1rem }
.secret { max-width: 38rem; margin: 0; font-size: 1.1rem }
footer p { margin: 0; font: italic 1.5rem var(--font-heading) }
footer > :global(button) { min-height: 2.9rem; padding-inline: 1.5rem }
