.legend { display: grid; gap: 0.5rem; margin: 0; padding: 0; list-style: none }
li { display: flex; align-items: center; gap: 0.6rem; margin: 0; line-height: 1.2 }
li div { flex: 1 }
strong { display: block; font-family: var(--font-heading) }
small { display: block; color: var(--faded); font-size: 0.78rem }

.face { flex: none; width: 2.9rem }
.strokes { flex: none; width: 3.6rem; fill: var(--edge) }
.reached { fill: var(--bright) }
.start { fill: var(--ivory) }
