.help {
  width: min(38rem, 100vw - 1.5rem);
  max-width: none;
  background: var(--paper);
  color: var(--ink);
  line-height: 1.35;
}

p {
  color: inherit;
}

h2 {
  outline: 0;
  font-size: 1.4rem;
}

ul {
  display: grid;
  grid-template-columns: repeat(auto-fit, minmax(14rem, 1fr));
  gap: 0.5rem 1rem;
  padding: 0;
}

li {
  display: grid;
  grid-template-columns: 2.4rem 1fr;
  gap: 0.6rem;
  align-items: center;
  margin: 0;
}

/* The help may be too long for the screen, and the way back has to stay in sight. */
footer {
  position: sticky;
  bottom: -1.5rem;
  padding-block: 0.75rem;
  border-top: 1px solid var(--rule);
  box-shadow: 0 -1.25rem 1rem -0.5rem var(--paper);
  background: var(--paper);
  display: flex;
  flex-wrap: wrap;
  gap: 0.75rem;
  align-items: center;
  justify-content: space-between;
}
