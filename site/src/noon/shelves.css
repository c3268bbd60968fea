.definition { margin: 0.7rem 0 1rem; color: var(--faded-ink); font-size: 0.9rem }

.shelf {
  border: solid var(--dark-wood);
  border-width: 0 clamp(0.25rem, 1vw, 0.7rem);
  background: #efdfc0;
  box-shadow: inset 0 1.2rem 1.2rem -0.8rem #4a2a1466;
}
.shelf:first-of-type { border-top-width: 0.7rem; border-radius: 0.6rem 0.6rem 0 0 }

header { display: flex; flex-wrap: wrap; align-items: baseline; justify-content: space-between; gap: 0.2rem 1rem; padding: 1rem clamp(0.6rem, 2vw, 1.25rem) 0.2rem }
h3 { margin: 0; font-size: clamp(1rem, 2.4vw, 1.3rem); font-style: italic; font-weight: 400 }
.verdict { margin: 0; padding: 0.15rem 0.7rem; border-radius: 1rem; background: var(--paper); color: var(--way, var(--faded-ink)); font-size: clamp(0.75rem, 2vw, 0.9rem); font-weight: 700 }

/* The plank is the list's own background, and the tags hang on its edge. */
ol {
  --plank: 4.4rem;
  display: flex;
  margin: 0;
  padding: 0;
  background: linear-gradient(#c58d55 0.9rem, var(--wood) 0, #98622f) bottom / 100% var(--plank) no-repeat;
  list-style: none;
}
li { position: relative; flex: 1; display: grid; grid-template: 1fr calc(var(--plank) - 0.45rem) / minmax(0, 1fr); justify-items: center; min-width: 0; margin: 0 }
li + li::before { content: "→" / ""; position: absolute; inset: auto auto 0.8rem -0.6rem; color: var(--linen); font-size: 1.3rem }
svg { display: block; width: min(100%, 11rem); overflow: visible }
.parent { fill: none; stroke: var(--ink); stroke-width: 2.4; stroke-dasharray: 7 7; opacity: 0.6 }

.tag { align-self: center; display: grid; margin: 0.45rem 0 0; padding: 0.2rem 0.7rem; border-radius: 0.25rem; background: var(--paper); line-height: 1.15; text-align: center }
.tag small { color: var(--faded-ink); font-size: 0.75rem }

.strays { display: flex; flex-wrap: wrap; align-items: center; justify-content: center; gap: 0 0.5rem; margin-top: 1rem; color: var(--faded-ink); font-size: 0.9rem }
.strays p { flex: 0 1 19rem; margin: 0 }
figure { width: min(6.5rem, 22%); margin: 0; text-align: center }
figcaption { margin: 0; font-size: 0.75rem }

@media (max-width: 700px) {
  li + li::before { content: none }
  .tag { align-content: start; width: calc(100% - 0.3rem); min-height: 2.9rem; padding-inline: 0.1rem; font-size: 0.8rem }
  .tag small { font-size: 0.66rem }
}
