.steps { display: grid; grid-template-columns: 1fr 1fr; gap: 0.35rem }

.look-card {
  display: grid;
  gap: 0.6rem;
  padding: 0.75rem;
  border: 1px solid var(--ivory);
  border-radius: 12px;
  background: var(--panel);
  font-size: 0.9rem;
}

h3 { font-size: 1rem }
.row { --gap: 0.4rem }
