/* A long list is cut off in the middle of a row, which shows that it scrolls. */
.by-morning { max-height: 16.4rem; margin: 0.3rem 0 0; padding: 0; overflow-y: auto; font-size: 0.8rem; list-style: none }
li { display: grid; grid-template-columns: 5.2rem 4.6rem minmax(0, 1fr); align-items: center; gap: 0.3rem; margin: 0; padding-block: 0.35rem; border-top: 1px solid var(--linen) }
.counts { color: var(--faded-ink); text-align: end }

.marks { display: flex; gap: 0.15rem }
i { width: 0.75rem; height: 0.75rem; background: var(--faded-ink); clip-path: circle(20%) }
i.way-up { background: var(--way); clip-path: polygon(50% 5%, 100% 95%, 0 95%) }
i.way-down { background: var(--way); clip-path: polygon(0 5%, 100% 5%, 50% 95%) }
