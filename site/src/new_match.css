/* Only the choices scroll, so that the warning and the buttons are always in sight. */
.new-match[open], form { display: flex; flex-direction: column }
form { min-height: 0 }

.choices {
  display: grid;
  gap: inherit;
  overflow-y: auto;

  /* This leaves room for the choice that has the focus, with its ring and its description. */
  margin: -0.5rem;
  padding: 0.5rem;
  scroll-padding: 0.5rem 0 2rem;

  /* A glow at the foot says that there's more below. The first layer covers it at the end. */
  background:
    linear-gradient(transparent, var(--panel) 50%) bottom / 100% 2rem no-repeat local,
    linear-gradient(transparent, var(--edge)) bottom / 100% 1rem no-repeat;
}

h2 { margin-block: 0 -0.5rem }
