/* The menu is one row of small buttons, unless app.css finds room for more. */
nav { display: flex; gap: 0.3rem }
nav button { flex: auto; gap: 0.25rem; min-height: 2.1rem; padding-inline: 0.2rem; font-size: 0.74rem }

.tools { display: flex; gap: 0.35rem }
button { white-space: nowrap }
