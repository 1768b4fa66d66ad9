.rules { width: min(38rem, 100vw - 1.5rem); max-width: none; font-size: 0.92rem }
h2 { outline: none }
h3 { margin: 1.1rem 0 0; color: var(--gold); font-size: 1.1rem }
p { margin-block: 0.3rem 0.6rem }
b { color: var(--bright) }

.example { --portrait-size: 4.5rem; display: flex; align-items: center; gap: 0.9rem }
.sample-bow { flex: none; width: 2.2rem }
