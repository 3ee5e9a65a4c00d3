.dispatch {
  display: flex;
  grid-area: bar;
  gap: 0.5rem 1.25rem;
  align-items: center;
  padding: 0.6rem 1.25rem;
  border: solid var(--rule);
  border-width: 1px 0 0 1px;
}

/* The height is fixed so that the map doesn't jump when the words change. */
p {
  flex: 1;
  align-content: center;
  height: 2.7em;
  margin: 0;
  overflow-y: auto;
  line-height: 1.35;
}

.stride {
  min-width: 15rem;
  height: 3rem;
  border: 0;
  background: var(--red);
  color: white;
  font-size: 1.05rem;
  touch-action: manipulation;
  user-select: none;
  -webkit-user-select: none;
}

.stride.right {
  background: var(--blue);
}

@media (max-width: 52rem) and (orientation: portrait) {
  .dispatch {
    flex-direction: column;
    align-items: stretch;
    padding: 0.4rem 0.75rem 0.75rem;
    border: 0;
  }

  p {
    flex: none;
    height: 4.1em;
    font-size: 0.92rem;
    text-align: center;
  }
}

@media (max-height: 30rem) and (orientation: landscape) {
  .dispatch {
    gap: 0.5rem;
    padding: 0.2rem 0.5rem;
  }

  p {
    height: 4.1em;
    font-size: 0.75rem;
  }

  .stride {
    min-width: 0;
    font-size: 0.85rem;
  }
}
