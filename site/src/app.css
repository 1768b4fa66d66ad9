/*
 * The page's layouts. Every rule that depends on the window's size is in this file, even one for
 * another file's view, which it reaches by :global. The other sheets style the one column.
 *
 *   One column       any window that isn't one of those below
 *   Two columns      landscape from 760 wide, or from 568 wide if it's at most 480 high
 *     Sideways phone   two columns, at most 480 high
 *       Small one        a sideways phone under 760 wide
 *     Three columns    two columns, from 1180 wide
 *
 * The rules are nested like this list, so each layout changes the one that it's inside, and its
 * condition is written once. The last two rules in the file apply across layouts.
 * window_sizes.tests tries the windows on each side of these limits.
 */

/* One column. */
main {
  display: grid;
  gap: 0.75rem;
  grid-template-columns: minmax(0, 1fr);
  grid-template-areas: "header" "stage" "turn" "past";
  max-width: 42rem;
  margin-inline: auto;
  padding: 0.75rem 0.5rem;
  background: none;
  color: var(--ivory);
}

header { grid-area: header; display: grid; gap: 0.6rem }
.stage { grid-area: stage }
.turn { grid-area: turn; position: relative; display: flex; flex-direction: column; gap: 0.75rem; min-height: 0 }
.past { grid-area: past; display: grid; min-height: 0; max-height: 20rem; padding-top: 0.5rem }

h1 { color: var(--ivory); font-size: 1.5rem; line-height: 1.05; text-align: center }
h1 em { color: var(--gold); font-weight: 400 }
header > p { display: none; color: var(--faded); font: italic 1rem/1.35 var(--font-heading) }
.headline { display: flex; align-items: center; justify-content: space-between; gap: 0.5rem; min-height: 2.6rem }
.headline h2 { color: var(--ivory); font-size: 1.25rem; line-height: 1 }

/* A plan comes first, next to its chain on the board above, with any hint that made it. */
.turn :global(:is(.plan, .hint:has(~ .plan))) { order: -1 }

/* Two columns: the board fills the window's height, and the rest goes beside it. */
@media (width >= 760px) and (orientation: landscape), (width >= 568px) and (height <= 480px) {
  main {
    /* app.stet sets --board-shape to the picture's width over its height. */
    --board-width: calc((100dvh - 2 * var(--page-margin)) * var(--board-shape));
    --page-margin: 1rem;
    grid-template-columns: minmax(0, var(--board-width)) 21rem;
    grid-template-rows: auto auto 1fr;
    grid-template-areas: "stage header" "stage turn" "stage past";
    gap: 1rem 1.5rem;
    justify-content: center;
    max-width: none;
    min-height: 100dvh;
    padding: var(--page-margin);
  }

  .stage { position: sticky; top: var(--page-margin); align-self: start }
  h1 { text-align: start }
  .turn :global(:is(.plan, .hint:has(~ .plan))) { order: 0 }

  /* A sideways phone: the header is squeezed, so that the turn is in sight. */
  @media (height <= 480px) {
    main {
      --page-margin: 0.5rem;
      grid-template-columns: minmax(0, var(--board-width)) minmax(21rem, 28rem);
      gap: 0.4rem 1rem;
    }

    header, .turn { gap: 0.4rem }
    h1 { font-size: 1.15rem }

    /* A small one: the column beside the board gives way before the board does. */
    @media (width < 760px) {
      main { grid-template-columns: minmax(0, var(--board-width)) minmax(16.75rem, 1fr) }
      .headline h2 { font-size: 1.05rem }

      /* The menu only has room for its words, and the houses still share a row. */
      header :global(nav) { flex-wrap: wrap }
      header :global(nav svg) { display: none }
      header :global(.scoreboard) { grid-template-columns: 1fr 1fr }
      header :global(.player) { column-gap: 0.3rem; padding-inline: 0.4rem }
      header :global(.player svg) { width: 1.2rem }
    }
  }

  /* Three columns: the header and the chronicle go to the left of the board. */
  @media (width >= 1180px) {
    main {
      grid-template-columns: 16.5rem minmax(0, var(--board-width)) 19rem;
      grid-template-rows: auto minmax(0, 1fr);
      grid-template-areas: "header stage turn" "past stage turn";
      height: 100dvh;
    }

    header { gap: 0.9rem }
    h1 { font-size: 2.1rem }
    header > p { display: block }
    .turn { overflow-y: auto }
    .past { max-height: none }

    /* The chronicle is always in sight here, so no line has to stand in for it. */
    .turn :global(.latest) { display: none }
  }
}

/* In a window that's larger than a phone's, upright or not, the menu is two rows of buttons. */
@media (width >= 1180px), (width >= 760px) and (height >= 481px) {
  header :global(nav) { display: grid; grid-template-columns: 1fr 1fr; gap: 0.4rem }
  header :global(nav button) { gap: 0.4rem; font-size: 0.875rem }
}

/* In a low window of any width, New match gives its choices all the room that can be spared. */
@media (height <= 480px) {
  main :global(.new-match) { padding-block: 0.75rem }
  main :global(.new-match form) { gap: 0.75rem }
  main :global(.new-match .warning) { margin: 0; padding-block: 0.4rem }
  main :global(.new-match footer) { padding-top: 0; border: none }
}
