.steps { display: grid; grid-template-columns: 1fr 1fr; gap: 0.35rem }

.look-card {
  display: grid;
  gap: 0.6rem;
  padding: 0.75rem;
  border: 1px solid var(--ivory);
  border-radius: 12px;
  background: var(--panel);
  font-size: 0.9rem;
}

h3 { flex: 1; font-size: 1rem }
.row { --gap: 0.4rem }

/* Each line has the color and the stroke of its arrow on the board. */
.slip-note { display: grid; gap: 0.5rem; margin: 0; padding: 0; list-style: none }
.slip-note li { margin: 0; padding-inline-start: 0.6rem; border-inline-start: 4px solid var(--tone) }
.slip-note b { color: var(--tone) }
.slip-note .slip { --tone: var(--slip); border-inline-start-style: dashed }
.better { --tone: var(--better) }
