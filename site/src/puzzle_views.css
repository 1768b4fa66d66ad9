.puzzles { display: grid; gap: 0.4rem; margin-block: 1rem }

.puzzles button {
  display: flex;
  align-items: center;
  justify-content: space-between;
  gap: 1rem;
  padding: 0.55rem 0.8rem;
  border: 1px solid var(--edge);
  border-radius: 10px;
}

.puzzles button:hover { border-color: var(--gold) }
.puzzles strong { font: 700 1.05rem var(--font-heading) }
.puzzles span { display: flex; align-items: center; gap: 0.3rem; color: var(--faded); font-size: 0.875rem }
.puzzles .solved { color: #7ee2a8 }

.puzzle-card { display: grid; gap: 0.35rem; padding-inline-start: 0.75rem; border-inline-start: 3px solid var(--gold); font-size: 0.875rem }
.puzzle-card h3 { color: var(--gold); font-size: 1.1rem }
.puzzle-card .row { gap: 0.25rem }
.turns-left { color: var(--faded) }
