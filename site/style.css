@import "stet/look";

@palette { color: #23508c; gray: warm }

/* These match the map's own colors, in src/drawing/inks.stet. */
:root {
  --ink: #3b2f25;
  --paper: #fbf4de;
  --sea: #9fc6c9;
  --red: #b5342a;
  --blue: #23508c;
  --gold: #f5b014;
  --green: #2f7046;
  --faded-ink: #6e5f4e;
  --rule: #d5c7a3;
  --font-sans: "Iowan Old Style", "Palatino Linotype", Palatino, Georgia, "Liberation Serif", serif;
  --font-heading: var(--font-sans);
  --font-size: 1rem;
  --radius: 0.4rem;
}

body {
  margin: 0;
  background: var(--paper);
}

main {
  display: grid;
  height: 100dvh;
  background: var(--paper);
  color: var(--ink);
}

.table {
  display: grid;
  grid-template-rows: minmax(0, 1fr) auto;
  min-width: 0;
  min-height: 0;
}
