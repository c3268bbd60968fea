@import "stet/look";

@palette { color: #a8432a; gray: warm }

:root {
  --ink: #38251b;
  --faded-ink: #6f5a4b;
  --paper: #fffaf0;
  --linen: #f6ecd9;
  --rule: #e0cfb2;
  --rust: #a8432a;
  --teal: #176a70;
  --gold: #ffd977;
  --wood: #a9703f;
  --dark-wood: #744522;
  --card-shadow: 0 0.6rem 1.6rem -0.4rem #4a2a1450;
  --font-heading: "Iowan Old Style", "Palatino Linotype", Palatino, Georgia, serif;
  --font-size: 16px;
  --radius: 0.6rem;
}

body, .light { background: var(--linen); color: var(--ink) }
h1, h2, h3 { font-family: var(--font-heading); letter-spacing: -0.01em; text-wrap: balance }

.eyebrow { margin: 0; color: var(--rust); font-size: 0.75rem; font-weight: 700; letter-spacing: 0.1em; text-transform: uppercase }

.way-up { --way: var(--rust) }
.way-down { --way: var(--teal) }

/* Noon and each page of the book have a dark banner, and then chapters. */
.banner { display: grid; background: var(--ink); color: var(--linen) }
.banner.centered { justify-items: center; gap: 1rem; text-align: center }
.banner .eyebrow { color: var(--gold) }
.banner h1 { margin: 0; font-size: clamp(2.2rem, 6vw, 3.8rem); font-style: italic; font-weight: 400; line-height: 1.05; outline: none }

.chapter { max-width: 66rem; margin: 0 auto; padding: 3rem clamp(0.6rem, 3vw, 1.5rem) 0.5rem }
.chapter:last-of-type { padding-bottom: 3.5rem }
.chapter > h2 { margin: 0; font-size: clamp(1.7rem, 4vw, 2.2rem); font-weight: 400 }
.chapter > h2 + p { max-width: 46rem; margin: 0.4rem 0 1.2rem; color: var(--faded-ink) }

/* They have the same cards too. */
.habits { display: grid; grid-template-columns: repeat(auto-fill, minmax(min(19rem, 100%), 1fr)); gap: 1rem }
.habit { position: relative; display: flex; flex-direction: column; gap: 0.5rem; padding: 1.1rem; border: 1px solid var(--rule); border-radius: 0.8rem; background: var(--paper) }
.habit h3 { margin: 0; color: var(--way); font-size: 1.4rem }
.habit p { margin: 0; font-size: 0.875rem }
.none-found { margin: 0; font: italic 1.5rem var(--font-heading) }

.counter {
  border-top: 1.3rem solid #c58d55;
  background: repeating-linear-gradient(90deg, var(--wood) 0 7rem, #8b5a30 0 7.15rem, #a06938 0 14rem, #8b5a30 0 14.15rem);
  box-shadow: inset 0 0.7rem 0.6rem -0.3rem #3a1d0a70;
}

@media (max-width: 480px) {
  [role="tablist"] { justify-content: space-between; gap: 0.4rem }
  [role="tab"] { font-size: 0.875rem }
}

@media (prefers-reduced-motion: reduce) {
  *, ::before, ::after { animation: none !important; transition: none !important }
}
