.journey {
  container-type: size;
  grid-area: map;
  border-left: 1px solid var(--rule);
}

.journey :global(.zoomable-frame) {
  border: 0;
  border-radius: 0;
  background: var(--paper);
}

.journey :global(#keepsake) {
  display: block;
  width: 100cqw;
  height: 100cqh;
}

.actions {
  display: flex;
  flex-wrap: wrap;
  grid-area: bar;
  gap: 0.5rem;
  align-items: center;
  padding: 0.75rem 1.25rem;
  border: solid var(--rule);
  border-width: 1px 0 0 1px;
}

.actions label {
  margin-right: auto;
  font-weight: 400;
}

.summary {
  --background: var(--paper);
  --card: var(--paper);
  --row-background: var(--paper);
  --border: var(--rule);
  grid-area: list;
  contain: size;
  min-height: 3rem;
  padding: 0 var(--gutter);
  overflow-y: auto;
}

h2 {
  margin: 0;
  outline: 0;
  color: var(--red);
  font-size: 1.35rem;
  font-style: italic;
}

p {
  margin: 0.2rem 0 0.6rem;
  line-height: 1.35;
}

.summary :global(:is(th, td)) {
  height: auto;
  padding: 0.25rem 0.4rem;
  font-size: 0.88rem;
}

.offer {
  width: 100%;
  margin-block: 0.6rem 3px;
}
