.welcome {
  position: relative;
  isolation: isolate;
  display: flex;
  flex-direction: column;
  align-items: center;
  min-height: 100dvh;
  padding-top: 5rem;
  overflow: clip;
}

form {
  display: grid;
  justify-items: center;
  gap: 0.9rem;
  width: min(42rem, 100% - 1.5rem);
  margin-block: auto;
  padding: clamp(1.1rem, 3vw, 1.8rem);
  border-radius: 1.2rem;
  background: var(--paper);
  box-shadow: var(--card-shadow);
  text-align: center;
}
h1 { margin: 0; font-size: clamp(2.2rem, 6vw, 3.4rem); font-style: italic; font-weight: 400; line-height: 1 }
.pitch { max-width: 34rem; margin: 0; color: var(--faded-ink) }

.lengths { display: grid; grid-template-columns: 1fr 1fr; gap: 0.5rem; width: min(24rem, 100%) }
.lengths button { display: grid; justify-content: center; gap: 0; padding: 0.5rem; border: 2px solid var(--rule); border-radius: 0.6rem; text-align: center }
.lengths button[aria-pressed="true"] { border-color: var(--ink); background: var(--linen) }
.primary { justify-self: center; width: min(24rem, 100%); min-height: 3rem; font-size: 1.1rem }
.ghost { justify-self: center; margin-block: -0.4rem; color: var(--faded-ink) }

/* The row of pots is wider than most windows, and runs off both sides. */
svg { z-index: 1; width: auto; max-width: none; height: 28dvh; aspect-ratio: 2400 / 410; margin-block: 1rem -1rem }
.counter { align-self: stretch; height: 9dvh }
