.tools, .fixes { display: grid; grid-template-columns: repeat(3, 1fr); gap: 0.35rem }
.fixes button { padding-inline: 0.25rem }

.tools button {
  display: flex;
  flex-direction: column;
  align-items: center;
  justify-content: center;
  gap: 0.2rem;
  padding: 0.55rem 0.2rem;
  border: 1px solid var(--rule);
  border-radius: 0.6rem;
  font-size: 0.85rem;
}
.tools button[aria-pressed="true"] { border-color: var(--ink); background: var(--ink); color: var(--paper) }
.tools svg { width: 1.6rem; fill: none; stroke: currentColor; stroke-width: 2; stroke-linecap: round }

.hint { margin: 0; color: var(--faded-ink); font-size: 0.875rem; line-height: 1.4 }
.keys { font-size: 0.78rem }

/* Only a phone does without the keys. A small window may be a laptop's that's zoomed in. */
@media (pointer: coarse) and (max-width: 600px), (pointer: coarse) and (max-height: 520px) {
  .keys { display: none }
}

@media (max-width: 860px), (max-height: 520px) {
  .tools svg { width: 1.2rem }
}

@media (35.5rem <= width <= 860px) and (min-aspect-ratio: 5/4) {
  .fixes button { gap: 0.2rem }
}

@media (max-aspect-ratio: 5/4), (width < 35.5rem) {
  .tools button { flex-direction: row }
}
