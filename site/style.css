@import "stet/look";

@palette { color: #23508c; gray: warm }

/* These match the map's own colors, in src/drawing/inks.stet. */
:root {
  --ink: #3b2f25;
  --paper: #fbf4de;
  --sea: #9fc6c9;
  --red: #b5342a;
  --blue: #23508c;
  --gold: #f5b014;
  --green: #2f7046;
  --plum: #6d2466;
  --faded-ink: #6e5f4e;
  --rule: #d5c7a3;
  --font-sans: "Iowan Old Style", "Palatino Linotype", Palatino, Georgia, "Liberation Serif", serif;
  --font-heading: var(--font-sans);
  --font-size: 1rem;
  --gutter: 1.1rem;
  --radius: 0.4rem;
}

body {
  margin: 0;
  background: var(--paper);
}

/* This shows while the first country is being made. */
body:not(:has(main))::before {
  content: "Surveying the country…";
  display: grid;
  place-content: center;
  height: 100dvh;
  color: var(--faded-ink);
  font-style: italic;
}

/* The page fills the window. It scrolls only if the map or the letters would be squeezed out. */
main {
  position: relative;
  display: grid;
  grid-template:
    "heading map" auto
    "list map" 1fr
    "tools map" auto
    "tools bar" auto
    / 21rem minmax(0, 1fr);
  min-height: 100dvh;
  background: var(--paper);
  color: var(--ink);
}

/* This holds the map's place open. With a min-height on the map itself, Chromium makes its container
   units 0 whenever that minimum applies. */
main::before {
  content: "";
  grid-area: map;
  min-height: 200px;
}

.heading {
  display: grid;
  grid-area: heading;
  gap: 0.7rem;
  padding: 1rem var(--gutter) 0.8rem;
}

h1 {
  margin: 0;
  font-size: 1.6rem;
  line-height: 1.1;
}

h1 em {
  color: var(--red);
}

.heading p {
  display: flex;
  flex-wrap: wrap;
  gap: 0 0.5rem;
  align-items: baseline;
  margin: 0.15rem 0 0;
}

.edition {
  color: var(--faded-ink);
}

.toasts {
  --toasts-inset: auto 1rem 5.5rem auto;
}

@media (max-width: 52rem) and (orientation: portrait) {
  main {
    --gutter: 0.75rem;
    grid-template: "heading" "tools" "list" "map" 1fr "bar" / minmax(0, 1fr);
  }

  main.is-over {
    grid-template: "heading" "tools" "map" "list" "bar" / minmax(0, 1fr);
  }

  .heading {
    gap: 0.1rem;
    padding-block: 0.5rem 0;
  }

  h1 {
    font-size: 1.2rem;
  }

  .heading p {
    margin: 0;
    font-size: 0.85rem;
  }
}

/* This is a phone on its side. Large text widens the first column only if the map can spare it. */
@media (max-height: 30rem) and (orientation: landscape) {
  main {
    --gutter: 0.6rem;
    grid-template-columns: min(18rem, 100% - 140px) minmax(0, 1fr);
  }

  .heading {
    gap: 0.1rem;
    padding-block: 0.4rem 0.2rem;
  }

  h1 {
    font-size: 1.1rem;
  }

  .heading p {
    font-size: 0.8rem;
  }
}

@media (max-width: 15rem) and (max-height: 30rem) {
  main {
    --gutter: 0.25rem;
  }
}
