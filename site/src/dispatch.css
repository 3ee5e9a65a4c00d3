.dispatch {
  display: flex;
  flex-wrap: wrap;
  grid-area: bar;
  gap: 0.5rem 1.25rem;
  align-items: center;
  padding: 0.6rem 1.25rem;
  border: solid var(--rule);
  border-width: 1px 0 0 1px;
}

/* The message takes any spare width, unless the button has had to go on a line of its own. */
.message {
  display: grid;
  flex: 999 1 20rem;
  align-items: center;
}

p {
  grid-area: 1 / 1;
  margin: 0;
  line-height: 1.35;
}

.longest {
  visibility: hidden;
}

.stride {
  flex: 1 1 15rem;
  height: auto;
  min-height: 3rem;
  padding-block: 0;
  border: 0;
  background: var(--red);
  color: white;
  font-size: 1.05rem;
  white-space: normal;
  touch-action: manipulation;
  user-select: none;
  -webkit-user-select: none;
}

.stride.right {
  background: var(--blue);
}
