.toolbar {
  display: grid;
  grid-template-columns: 1fr 1fr;
  grid-area: tools;
  gap: 0.35rem;
  align-content: end;
  padding: 0.6rem var(--gutter);
}

button {
  justify-content: start;
  padding-inline: 0.6rem;
  border-color: var(--rule);
  background: none;
  color: var(--ink);
  font-size: 0.92rem;
}

button:first-child {
  grid-column: span 2;
}

button:hover:enabled {
  background: #fffdf5;
}

button[aria-pressed="true"]:enabled {
  border-color: var(--green);
  background: var(--green);
  color: white;
}

@media (max-width: 52rem) and (orientation: portrait), (max-height: 30rem) {
  .toolbar {
    grid-auto-columns: 1fr;
    grid-auto-flow: column;
    grid-template-columns: none;
    gap: 0;
    padding-block: 0;
  }

  button {
    flex-direction: column;
    gap: 0.1rem;
    justify-content: start;
    height: auto;
    min-height: 2.8rem;
    padding: 0.2rem 0.15rem 0;
    border: 0;
    box-shadow: none;
    font-size: 0.68rem;
    line-height: 1;
    white-space: normal;
  }

  button:first-child {
    grid-column: auto;
  }
}

/* With large text, the buttons may not fit on one line. */
@media (max-height: 30rem) {
  .toolbar {
    display: flex;
    flex-wrap: wrap;
  }

  button {
    flex: 1;
    min-width: min-content;
  }
}
