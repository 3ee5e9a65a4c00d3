.toolbar {
  display: grid;
  grid-template-columns: 1fr 1fr;
  grid-area: tools;
  gap: 0.35rem;
  align-content: end;
  padding: 0.6rem var(--gutter);
}

button {
  justify-content: start;
  padding-inline: 0.6rem;
  border-color: var(--rule);
  background: none;
  color: var(--ink);
  font-size: 0.92rem;
}

button:first-child {
  grid-column: span 2;
}

button:hover:enabled {
  background: #fffdf5;
}

button[aria-pressed="true"]:enabled {
  border-color: var(--green);
  background: var(--green);
  color: white;
}
