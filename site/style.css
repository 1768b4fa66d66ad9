@import "stet/look";

@palette { color: #e9b44c; gray: cool }

:root {
  --font-heading: "Iowan Old Style", "Palatino Linotype", Palatino, Georgia, "Liberation Serif", serif;
  --night: #0b1026;
  --panel: #151c3b;
  --edge: #2c3663;
  --ivory: #f7efdc;
  --faded: #aeb5d6;
  --gold: #ffc53d;
  --ribbon: #ff8fb1;
  --slip: #ff6b6b;
  --better: #7ee2a8;
}

body {
  background: radial-gradient(ellipse at 50% 0, #232556, var(--night) 70%) fixed var(--night);
  color: var(--ivory);
}

/* Anything that belongs to a house takes its colors from one of these. */
.sun { --light: #ffe9a8; --bright: var(--gold); --cloth: #ee8a1f; --deep: #7d3a0c }
.moon { --light: #f0f4ff; --bright: #a9c2ff; --cloth: #5f78f0; --deep: #262c86 }

@media (prefers-reduced-motion: reduce) {
  *, *::before, *::after { animation: none !important; transition: none !important }
}

main :is(h1, h2, h3, p):not(dialog *) { margin: 0 }

button:not(.primary, .plain, .link) { border: 1px solid var(--edge); background: var(--panel); color: var(--ivory) }
button:not(.primary, .plain, .link):hover:enabled { background: var(--edge) }

dialog h2 { font-size: 1.6rem }
dialog { border: 1px solid var(--edge); background: var(--panel); color: var(--ivory) }

h1, h2, h3 { font-family: var(--font-heading) }
section > h2 { color: var(--faded); font-size: 0.8rem; letter-spacing: 0.12em; text-transform: uppercase }
