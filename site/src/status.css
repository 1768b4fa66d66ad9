.scoreboard { display: grid; grid-template-columns: repeat(auto-fit, minmax(9rem, 1fr)); gap: 0.5rem }

.player {
  display: grid;
  grid-template-columns: auto 1fr auto;
  align-items: center;
  gap: 0 0.6rem;
  padding: 0.45rem 0.75rem;
  border: 1px solid var(--edge);
  border-radius: 10px;
  background: var(--panel);
  line-height: 1.2;
  transition: border-color 0.3s, background 0.3s;
}

.player.to-move { border-color: var(--bright); background: color-mix(in srgb, var(--deep) 45%, var(--panel)) }
.player svg { grid-row: span 2; width: 1.6rem }
.player strong { display: block; color: var(--bright); font: 700 1.05rem var(--font-heading) }
.player small { grid-column: span 2; color: var(--faded); white-space: nowrap }
.score { margin-inline-start: auto; font: 700 1.05rem var(--font-heading); white-space: nowrap }

.latest { color: var(--faded); font-size: 0.875rem }

.chronicle { display: flex; flex-direction: column; gap: 0.5rem; min-height: 0 }
.chronicle p { color: var(--faded); font-size: 0.875rem }
.chronicle ol { margin: 0; padding-inline-start: 1.9rem; overflow-y: auto; font-size: 0.875rem }
.chronicle li { margin: 0; color: var(--faded) }

.chronicle button {
  display: block;
  width: 100%;
  padding: 0.2rem 0.4rem;
  border-radius: 6px;
  outline-offset: -2px;
  text-align: start;
}

.chronicle button:hover { background: var(--panel) }
.chronicle button[aria-current="true"] { background: var(--edge); color: var(--ivory) }
.chronicle li::marker { color: var(--bright); font-weight: 700 }
.slip-mark { padding: 0 0.4rem; border-radius: 99px; background: var(--slip); color: var(--night); font-size: 0.75rem }
