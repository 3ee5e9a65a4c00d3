@import "stet/look";

@palette { color: #23508c; gray: warm }

/* These match the map's own colors, in src/drawing/inks.stet. */
:root {
  --ink: #3b2f25;
  --paper: #fbf4de;
  --sea: #9fc6c9;
  --red: #b5342a;
  --blue: #23508c;
  --gold: #f5b014;
  --green: #2f7046;
  --faded-ink: #6e5f4e;
  --rule: #d5c7a3;
  --font-sans: "Iowan Old Style", "Palatino Linotype", Palatino, Georgia, "Liberation Serif", serif;
  --font-heading: var(--font-sans);
  --font-size: 1rem;
  --radius: 0.4rem;
}

body {
  margin: 0;
  background: var(--paper);
}

main {
  display: grid;
  grid-template-columns: 20rem minmax(0, 1fr);
  height: 100dvh;
  background: var(--paper);
  color: var(--ink);
}

.table {
  display: grid;
  grid-template-rows: minmax(0, 1fr) auto;
  min-width: 0;
  min-height: 0;
}

.desk {
  display: flex;
  flex-direction: column;
  gap: 0.8rem;
  padding: 1rem 1.1rem;
  overflow-y: auto;
  border-right: 1px solid var(--rule);
}

h1 {
  margin: 0;
  font-size: 1.6rem;
  line-height: 1.1;
}

h1 em {
  color: var(--red);
}

.desk header p {
  margin: 0.15rem 0 0;
  color: var(--faded-ink);
}

@media (max-width: 52rem) and (orientation: portrait) {
  main {
    grid-template: auto minmax(0, 1fr) / minmax(0, 1fr);
  }

  .desk {
    gap: 0.35rem;
    padding: 0.5rem 0.75rem 0.2rem;
    border-right: 0;
  }

  h1 {
    font-size: 1.2rem;
  }

  .desk header p {
    margin: 0;
    font-size: 0.85rem;
  }
}
