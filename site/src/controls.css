nav { display: grid; grid-template-columns: repeat(auto-fit, minmax(7.5rem, 1fr)); gap: 0.4rem }
.tools { display: flex; gap: 0.35rem }
button { border-color: var(--edge); background: var(--panel); color: var(--ivory); white-space: nowrap }
button:hover:enabled { background: var(--edge) }
