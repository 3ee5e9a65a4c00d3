/* Every rule that depends on the size of the screen is here. There are three layouts:

   - Wide has the heading, the letters and the buttons in a column, beside the map and its line.
     The parts' own sheets are written for this one.
   - Upright is a phone or a tablet, up to 52rem wide. It has every part in one column.
   - Sideways is a phone on its side, up to 30rem high. It's arranged like wide, but smaller.

   The sizes are in rem, so large text makes a screen count as smaller. The parts' sheets come after
   this one, so a selector here begins with `main` to outrank theirs. How much of the map shows goes
   by the map's own size, and is in src/stage.css. */

/* Wide. In any layout the page fills the window, and scrolls only if the map or the letters would
   be squeezed out. */
main {
  position: relative;
  display: grid;
  grid-template:
    "heading map" auto
    "list map" 1fr
    "tools map" auto
    "tools bar" auto
    / 21rem minmax(0, 1fr);
  min-height: 100dvh;
}

/* This holds the map's place open. With a min-height on the map itself, Chromium makes its
   container units 0 whenever that minimum applies. */
main::before {
  content: "";
  grid-area: map;
  min-height: 200px;
}

/* Upright. */
@media (max-width: 52rem) and (orientation: portrait) {
  main {
    --gutter: 0.75rem;
    grid-template: "heading" "tools" "list" "map" 1fr "bar" / minmax(0, 1fr);
  }

  main.is-over {
    grid-template: "heading" "tools" "map" "list" "bar" / minmax(0, 1fr);
  }

  main .heading {
    gap: 0.1rem;
    padding-block: 0.5rem 0;
  }

  main h1 {
    font-size: 1.2rem;
  }

  main .heading p {
    margin: 0;
    font-size: 0.85rem;
  }

  main .mailbag {
    display: flex;
    contain: none;
    min-height: 0;
    padding-bottom: 0.4rem;
    scroll-padding-inline: var(--gutter);
    overflow-x: auto;
  }

  main .letter {
    height: 100%;
    white-space: nowrap;
  }

  main .dispatch {
    padding: 0.4rem 0.75rem 0.75rem;
    border: 0;
  }

  main .dispatch p {
    font-size: 0.92rem;
    text-align: center;
  }

  main .journey {
    aspect-ratio: 1;
    border: 0;
  }

  main .summary {
    contain: none;
  }

  main .actions {
    padding: 0.75rem var(--gutter);
    border: 0;
  }

  main .actions button {
    flex: 1;
  }

  main .actions label {
    width: 100%;
  }
}

/* Sideways. */
@media (max-height: 30rem) and (orientation: landscape) {
  /* The narrowest such screen that's catered for is 428px, which leaves the map 140px with the
     usual font. Large text widens the first column, but never leaves the map less than that. */
  main {
    --gutter: 0.6rem;
    grid-template-columns: min(18rem, 100% - 140px) minmax(0, 1fr);
  }

  main .heading {
    gap: 0.1rem;
    padding-block: 0.4rem 0.2rem;
  }

  main h1 {
    font-size: 1.1rem;
  }

  main .heading p {
    font-size: 0.8rem;
  }

  main .dispatch {
    gap: 0.5rem;
    padding: 0.2rem 0.5rem;
  }

  main .dispatch .message {
    flex-basis: 0;
  }

  main .dispatch p {
    font-size: 0.75rem;
  }

  main .stride {
    flex-basis: 6rem;
    padding-inline: 0.4rem;
    font-size: 0.85rem;
  }
}

/* Upright and sideways both have a smaller tally, smaller letters and smaller buttons. */
@media (max-width: 52rem) and (orientation: portrait), (max-height: 30rem) {
  main .tally {
    padding: 0;
    border: 0;
  }

  main .tally div {
    flex-direction: row;
    gap: 0.4rem;
    align-items: baseline;
    justify-content: center;
  }

  main .tally dd {
    font-size: 1.3rem;
  }

  main .letter i {
    display: none;
  }

  main .letter svg {
    grid-row: auto;
  }

  main .toolbar {
    gap: 0;
    padding-block: 0;
  }

  main .toolbar button {
    flex-direction: column;
    grid-column: auto;
    gap: 0.1rem;
    height: auto;
    min-height: 2.8rem;
    padding: 0.2rem 0.15rem 0;
    border: 0;
    box-shadow: none;
    font-size: 0.68rem;
    line-height: 1;
    white-space: normal;
  }
}

/* If the screen is upright and tall, those buttons are always in one row. */
@media (max-width: 52rem) and (orientation: portrait) and (height > 30rem) {
  main .toolbar {
    grid-auto-columns: 1fr;
    grid-auto-flow: column;
    grid-template-columns: none;
  }
}

/* If it's short, whichever way up, they and the tally take more rows when large text needs them. */
@media (max-height: 30rem) {
  main .tally,
  main .toolbar {
    display: flex;
    flex-wrap: wrap;
  }

  main .toolbar button {
    flex: 1;
    min-width: min-content;
  }
}

/* The smallest screen that's catered for is 240 by 427, which is 15rem wide with the usual font.
   There the buttons and the tally each fit in one row only with this narrow a gutter. */
@media (max-width: 15rem) and (max-height: 30rem) {
  main {
    --gutter: 0.25rem;
  }
}

/* By 13rem, the help's button is too wide for its footer, and the footer would cover about half of
   the room to read in. So the button's words wrap, and the footer scrolls with the rest. */
@media (max-width: 13rem) and (max-height: 30rem) {
  main .help footer {
    position: static;
    box-shadow: none;
  }

  main .help footer button {
    height: auto;
    white-space: normal;
  }
}
