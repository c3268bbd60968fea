@import "stet/look";

@palette { color: #a8432a; gray: warm }

:root {
  --ink: #38251b;
  --faded-ink: #6f5a4b;
  --paper: #fffaf0;
  --linen: #f6ecd9;
  --rule: #e0cfb2;
  --rust: #a8432a;
  --teal: #176a70;
  --wood: #a9703f;
  --dark-wood: #744522;
  --font-heading: "Iowan Old Style", "Palatino Linotype", Palatino, Georgia, serif;
  --font-size: 16px;
  --radius: 0.6rem;
}

body { background: var(--linen); color: var(--ink) }
h1, h2, h3 { letter-spacing: -0.01em; text-wrap: balance }

@media (prefers-reduced-motion: reduce) {
  *, ::before, ::after { animation: none !important; transition: none !important }
}
