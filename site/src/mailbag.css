.tally {
  display: flex;
  gap: 0;
  margin: 0;
  padding: 0.45rem 0;
  border-block: 3px double var(--rule);
  text-align: center;
}

.tally div {
  display: flex;
  flex: 1;
  flex-direction: column-reverse;
}

dt {
  color: var(--faded-ink);
  font-size: 0.7rem;
  letter-spacing: 0.1em;
  text-transform: uppercase;
}

dd {
  margin: 0;
  font-size: 1.9rem;
  font-weight: 700;
  font-variant-numeric: lining-nums;
  line-height: 1.1;
}

dd small {
  color: var(--faded-ink);
  font-size: 0.55em;
  font-weight: 400;
}

.mailbag {
  display: grid;
  grid-area: list;
  gap: 0.3rem;
  align-content: start;
  contain: size;
  min-height: 3rem;
  margin: 0;
  padding: 3px var(--gutter);
  overflow-y: auto;
  list-style: none;
}

li {
  margin: 0;
}

.letter {
  display: grid;
  grid-template-columns: auto 1fr auto;
  gap: 0 0.55rem;
  align-items: center;
  width: 100%;
  padding: 0.35rem 0.6rem;
  border: 1px solid var(--rule);
  border-radius: 3px;
  background: #fffdf5;
  line-height: 1.25;
  text-align: start;
  white-space: normal;
}

.letter :global(svg) {
  grid-row: span 2;
  color: var(--red);
}

.letter i,
.whereabouts {
  color: var(--faded-ink);
  font-size: 0.82rem;
}

.whereabouts {
  white-space: nowrap;
}

.letter i {
  grid-column: span 2;
}

.letter strong {
  grid-column: 2 / -1;
  color: var(--plum);
  font-size: 0.82rem;
}

.letter[aria-pressed="true"] {
  border: 1px dashed var(--red);
  box-shadow: inset 4px 0 var(--red), 0 2px 5px #3b2f2526;
}

.letter[aria-disabled="true"] {
  border-color: transparent;
  background: none;
  color: var(--faded-ink);
  opacity: 1;
}

.letter[aria-disabled="true"] :global(svg) {
  color: inherit;
}

.letter.delivered :global(svg) {
  color: var(--green);
}
