.habit button { align-self: start; margin-top: auto; color: var(--faded-ink); font-size: 0.85rem; text-decoration: underline }
.lasting { position: absolute; inset: -0.65rem 1rem auto auto; padding: 0.1rem 0.7rem; border-radius: 1rem; background: var(--way); color: var(--paper); font-size: 0.8rem }

.bars { margin: 0.3rem 0; padding: 0; font-size: 0.8rem; list-style: none }
.bars li { display: grid; grid-template-columns: 5.2rem minmax(0, 1fr) 6.8rem; align-items: center; gap: 0.3rem; margin: 0 }
.bars span:last-child { color: var(--way); text-align: end }
.steady { --way: var(--faded-ink) }
svg { display: block; width: 100%; height: 1.5rem }
.bar { stroke: var(--way); stroke-width: 10 }
.axis { stroke: var(--ink); vector-effect: non-scaling-stroke }

.no-habits h3 { margin: 1.5rem 0 0.5rem; font-size: 1.15rem; font-style: italic; font-weight: 400 }
.no-habits ul { display: flex; flex-wrap: wrap; gap: 0.5rem; margin: 0; padding: 0; list-style: none }
.no-habits li { margin: 0; padding: 0.3rem 0.8rem; border: 1px solid var(--rule); border-radius: 1rem; color: var(--faded-ink); font-size: 0.875rem }
