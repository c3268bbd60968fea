.convergence { display: grid; grid-template-columns: repeat(3, minmax(0, 1fr)); border: 1px solid var(--rule); border-radius: 0.8rem; background: var(--paper); overflow: hidden }
figure { display: grid; align-content: start; justify-items: center; gap: 0.5rem; margin: 0; padding: 1rem 1.25rem 1.25rem }
figcaption { margin: 0; font-size: 0.875rem; text-align: center; text-wrap: balance }
svg { width: min(100%, 19rem) }

.line { fill: none; stroke-width: 3; stroke-linejoin: round; transition: d 0.9s ease-in-out }
.legend { display: flex; flex-wrap: wrap; justify-content: center; gap: 0 0.9rem }

.spreads { display: grid; align-content: center; gap: 0.3rem; padding: 1.25rem 1.75rem 1.25rem 0.5rem }
h3 { margin: 0; font-size: 1.4rem; font-weight: 400 }
.spreads p { margin: 0.4rem 0; color: var(--faded-ink); font-size: 0.875rem }
.spreads > :last-child { margin-top: 0.7rem; background: var(--ink); color: var(--paper) }
.spread { display: grid; grid-template-columns: 4.2rem minmax(0, 1fr) 3.6rem; align-items: center; gap: 0.4rem; padding: 0.45rem 0.6rem; border-radius: 0.4rem; font-size: 0.875rem }
.spread :last-child { text-align: end }
.spread[aria-pressed="true"] { background: var(--linen); font-weight: 700 }
.gap { height: 0.6rem; border-radius: 0.3rem; background: var(--wood) }

.ideal { background: radial-gradient(ellipse at 50% 50%, #7a5a3e, var(--ink) 72%) }
.ideal figcaption { color: var(--linen) }

@media (max-width: 760px) {
  .convergence { grid-template-columns: minmax(0, 1fr) }
  .spreads { padding: 0 1.25rem 1.5rem }
}
