/* On a phone, everything is in one column. */
main {
  display: grid;
  gap: 0.75rem;
  grid-template-columns: minmax(0, 1fr);
  grid-template-areas: "header" "stage" "turn" "past";
  max-width: 42rem;
  margin-inline: auto;
  padding: 0.75rem 0.5rem;
  background: none;
  color: var(--ivory);
}

header { grid-area: header; display: grid; gap: 0.6rem }
.stage { grid-area: stage }
.turn { grid-area: turn; position: relative; display: flex; flex-direction: column; gap: 0.75rem; min-height: 0 }
.past { grid-area: past; display: grid; min-height: 0; max-height: 20rem; padding-top: 0.5rem }

h1 { color: var(--ivory); font-size: 1.5rem; line-height: 1.05; text-align: center }
h1 em { color: #ffc53d; font-weight: 400 }
header > p { display: none; color: var(--faded); font: italic 1rem/1.35 var(--font-heading) }
.headline { display: flex; align-items: center; justify-content: space-between; gap: 0.5rem; min-height: 2.6rem }
.headline h2 { color: var(--ivory); font-size: 1.25rem; line-height: 1 }

/* In a wide window, the board fills the window's height and the rest goes beside it. */
@media (min-width: 760px) and (orientation: landscape), (min-width: 568px) and (max-height: 480px) {
  main {
    --board-width: calc((100dvh - 2rem) * 724 / 826);
    grid-template-columns: minmax(0, var(--board-width)) 21rem;
    grid-template-rows: auto auto 1fr;
    grid-template-areas: "stage header" "stage turn" "stage past";
    gap: 1rem 1.5rem;
    justify-content: center;
    max-width: none;
    min-height: 100dvh;
    padding: 1rem;
  }

  .stage { position: sticky; top: 1rem; align-self: start }
  h1 { text-align: start }
}

/* On a phone that's held sideways, the header is squeezed so that the turn is in sight. */
@media (min-width: 568px) and (max-height: 480px) {
  main {
    --board-width: calc((100dvh - 1rem) * 724 / 826);
    grid-template-columns: minmax(0, var(--board-width)) minmax(21rem, 28rem);
    gap: 0.4rem 1rem;
    padding: 0.5rem;
  }

  .stage { top: 0.5rem }
  header, .turn { gap: 0.4rem }
  h1 { font-size: 1.15rem }
}

/* On a smaller one, the column beside the board gives way before the board does. */
@media (568px <= width < 760px) and (max-height: 480px) {
  main { grid-template-columns: minmax(0, var(--board-width)) minmax(16.75rem, 1fr) }
  .headline h2 { font-size: 1.05rem }
}

@media (min-width: 1180px) and (orientation: landscape) {
  main {
    grid-template-columns: 16.5rem minmax(0, var(--board-width)) 19rem;
    grid-template-rows: auto minmax(0, 1fr);
    grid-template-areas: "header stage turn" "past stage turn";
    height: 100dvh;
  }

  header { gap: 0.9rem }
  h1 { font-size: 2.1rem }
  header > p { display: block }
  .turn { overflow-y: auto }
  .past { max-height: none }
}
