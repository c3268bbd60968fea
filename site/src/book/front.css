.front { min-height: calc(100dvh - 3rem) }
header { padding: 2.5rem 1rem }
h1 + p { max-width: 32rem; margin: 0; font-size: 1.1rem }
.front section.chapter { padding-block: clamp(1.2rem, 4vw, 2.5rem) }
.bare { font: italic 1.5rem var(--font-heading); text-align: center }

ul {
  display: flex;
  flex-wrap: wrap;
  justify-content: center;
  margin: 0;
  padding: 0;
  border: solid var(--dark-wood);
  border-width: 0.7rem clamp(0.25rem, 1vw, 0.7rem) 0;
  border-radius: 0.6rem 0.6rem 0 0;
  background: #efdfc0;
  box-shadow: inset 0 1.2rem 1.2rem -0.8rem #4a2a1466;
  list-style: none;
  overflow: clip;
  isolation: isolate;
}

/* Every place is as wide as the next, which keeps the vases at one scale. */
li { position: relative; width: min(14rem, 50%); margin: 1.2rem 0 0 }

/* The plank begins just above the vase's foot, and runs the width of the case. */
li::before { content: ""; position: absolute; z-index: -1; inset: 0 -66rem; margin-top: calc(100% * var(--frame-height) / var(--frame-width) - 0.45rem); background: linear-gradient(#c58d55 0.9rem, var(--wood) 0, #98622f) }

.potter { display: grid; grid-template-columns: minmax(0, 1fr); justify-items: center; gap: 0; width: 100%; padding: 0; border: 0; background: none; outline-offset: -3px }
svg { display: block; width: 100%; height: auto; overflow: visible }
.tag { display: grid; max-width: calc(100% - 0.8rem); margin-block: 1.1rem 0.7rem; padding: 0.3rem 0.7rem; border-radius: 0.25rem; background: var(--paper); line-height: 1.25; text-align: center; white-space: pre-wrap; overflow-wrap: anywhere }
.potter:hover .tag, .potter:focus-visible .tag { background: var(--gold) }
.tag bdi { font: italic 1.25rem var(--font-heading) }
.tag small { color: var(--faded-ink); font-size: 0.75rem }
