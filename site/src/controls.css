/* On a phone, the menu is one row of small buttons. */
nav { display: flex; gap: 0.3rem }
nav button { flex: auto; gap: 0.25rem; min-height: 2.1rem; padding-inline: 0.2rem; font-size: 0.74rem }

/* Beside the board on a small phone, there's only room for the words. */
@media (568px <= width < 760px) and (max-height: 480px) {
  nav { flex-wrap: wrap }
  nav :global(svg) { display: none }
}

@media (min-width: 1180px), (min-width: 760px) and (min-height: 481px) {
  nav { display: grid; grid-template-columns: 1fr 1fr; gap: 0.4rem }
  nav button { gap: 0.4rem; font-size: 0.875rem }
}

.tools { display: flex; gap: 0.35rem }
button { white-space: nowrap }
