@import "stet/look";
@import "./layouts.css";

@palette { color: #23508c; gray: warm }

/* These match the map's own colors, in src/drawing/inks.stet. */
:root {
  --ink: #3b2f25;
  --paper: #fbf4de;
  --sea: #9fc6c9;
  --red: #b5342a;
  --blue: #23508c;
  --gold: #f5b014;
  --green: #2f7046;
  --plum: #6d2466;
  --faded-ink: #6e5f4e;
  --rule: #d5c7a3;
  --font-sans: "Iowan Old Style", "Palatino Linotype", Palatino, Georgia, "Liberation Serif", serif;
  --font-heading: var(--font-sans);
  --font-size: 1rem;
  --gutter: 1.1rem;
  --radius: 0.4rem;
}

body {
  margin: 0;
  background: var(--paper);
}

/* This shows while the first country is being made. */
body:not(:has(main))::before {
  content: "Surveying the country…";
  display: grid;
  place-content: center;
  height: 100dvh;
  color: var(--faded-ink);
  font-style: italic;
}

main {
  background: var(--paper);
  color: var(--ink);
}

.heading {
  display: grid;
  grid-area: heading;
  gap: 0.7rem;
  padding: 1rem var(--gutter) 0.8rem;
}

h1 {
  margin: 0;
  font-size: 1.6rem;
  line-height: 1.1;
}

h1 em {
  color: var(--red);
}

.heading p {
  display: flex;
  flex-wrap: wrap;
  gap: 0 0.5rem;
  align-items: baseline;
  margin: 0.15rem 0 0;
}

.edition {
  color: var(--faded-ink);
}

.toasts {
  --toasts-inset: auto 1rem 5.5rem auto;
}
