@import "stet/look";

@palette { color: #17695c; gray: warm }

:root {
  --font-heading: "Iowan Old Style", "Palatino Linotype", Palatino, Georgia, "Liberation Serif", serif;
  --font-size: 14px;
  --radius-card: 0.875rem;
  --paper: light-dark(#faf6ee, #141617);
  --land: light-dark(#f2ebdb, #1e2225);
  --water: light-dark(#b5d8e8, #1d3a4a);
  --ink: light-dark(#26302e, #f1eee8);
  --carry: light-dark(#d9660f, #f08a35);
}

html, body { background: var(--paper) }

h2 { margin: 0; font-size: 1.2rem }
.ruled-out { color: light-dark(#a8321f, #f29c8b) }
