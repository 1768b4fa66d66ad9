.note {
  display: grid;
  gap: 0.6rem;
  padding: 0.75rem;
  border: 1px solid var(--edge);
  border-radius: 12px;
  background: var(--panel);
  font-size: 0.9rem;
}

.hint p { color: #ffe9a8; font: italic 1rem/1.3 var(--font-heading) }
.hint small { display: block; margin-top: 0.2rem; line-height: 1.3 }

.person { display: flex; align-items: center; gap: 0.65rem; margin: 0; line-height: 1.25 }
strong { display: block; font: 700 1rem/1.25 var(--font-heading) }
small { color: var(--faded); font-size: 0.82rem }
b { color: var(--bright) }

.plan { --portrait-size: 2.2rem; border-color: var(--ribbon) }
.plan h3 { flex: 1; color: var(--ribbon); font-size: 1rem; white-space: nowrap }
.confirm-trade { display: flex; flex-wrap: wrap; align-items: center; gap: 0.3rem }
.confirm-trade button { padding-inline: 0.5rem }
.plan ul { display: grid; gap: 0.3rem; margin: 0; padding: 0 }

section { display: grid; gap: 0.4rem }
.masks { margin-top: auto; padding-top: 0.5rem }

.ideas button {
  display: block;
  padding: 0.4rem 0.75rem;
  border: 1px solid var(--edge);
  border-radius: 10px;
  line-height: 1.25;
  text-align: start;
}

.ideas button:hover, .ideas button[aria-pressed="true"] { border-color: var(--ribbon); background: var(--panel) }
.cost { display: block; color: var(--ribbon) }
