.visitor { grid-area: visitor; display: flex; flex-direction: column; justify-content: end; gap: 0.8rem; min-height: 0; padding-inline: 1rem }
.visitor > * { animation: walk-up 0.5s ease-out }
.figure { flex: 0 1 23rem; min-height: 0 }

blockquote {
  position: relative;
  margin: 0;
  padding: 0.9rem 1.1rem;
  border: 0;
  border-radius: 1rem;
  background: var(--paper);
  box-shadow: var(--card-shadow);
  color: var(--ink);
}
blockquote::after { content: ""; position: absolute; inset: auto auto -0.45rem 46%; width: 1rem; height: 1rem; background: inherit; rotate: 45deg }
.speech { margin: 0.2rem 0 0; font: italic 1.15rem/1.35 var(--font-heading) }

/* The bubble keeps the request's size, or the clay's scale would change after the look. */
.declining { display: grid }
.declining::after { content: attr(data-request); visibility: hidden }
.declining::after, .declining span { grid-area: 1 / 1 }

@keyframes walk-up { from { translate: -3rem 0; opacity: 0 } }

@media (max-height: 520px), (max-width: 600px) {
  blockquote { padding: 0.5rem 0.8rem }
  .speech { font-size: 0.92rem; line-height: 1.25 }
}

/* Beside the stage in a narrow window, the customer has only a strip. */
@media (35.5rem <= width <= 860px) and (min-aspect-ratio: 5/4) {
  .visitor { padding-inline: 0.4rem }
  blockquote { padding: 0.5rem 0.6rem }
  .speech { font-size: 0.92rem; line-height: 1.25 }
}

/* Where the stall is stacked, the customer is a cameo above the stage. */
@media (max-aspect-ratio: 5/4), (width < 35.5rem) {
  .visitor { flex-direction: row-reverse; align-items: center; justify-self: center; width: min(36rem, 100%); min-height: 5.5rem; margin-top: 2rem; padding-inline: 0.6rem }
  .figure { flex: none; width: 5rem; height: 5rem; border: 3px solid var(--paper); border-radius: 50%; background: var(--rule); overflow: hidden }
  blockquote { flex: 1 }
  blockquote::after { inset: 42% auto auto -0.35rem }
}
