@import "stet/look";

@palette { color: #a8324a; gray: warm }

/* Each view's own styles are beside it in src/. These are what they share. */
:root {
  --font-heading: "Iowan Old Style", "Palatino Linotype", Palatino, Georgia, "Liberation Serif", serif;
  color-scheme: dark;
  background: var(--night);
  --night: #0b2023;
  --wall: #14383c;
  --brass: #d9b25f;
  --brass-dark: #8a6b2f;
  --paper: #fbf3e2;
  --ink: #33262a;
  --wax: #a8324a;
}

body {
  background: var(--night);
  color: var(--paper);
}
