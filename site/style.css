@import "stet/look";

@palette { color: #17695c; gray: warm }

:root {
  --font-heading: "Iowan Old Style", "Palatino Linotype", Palatino, Georgia, "Liberation Serif", serif;
  --font-size: 14px;
  --radius-card: 0.875rem;
  --paper: light-dark(#faf6ee, #12100e);
  --land: light-dark(#f2ebdb, #1e2225);
  --water: light-dark(#b5d8e8, #1d3a4a);
  --ink: light-dark(#26302e, #f1eee8);
  --open: light-dark(#b9d8cf, #245248);
  --carry: light-dark(#d9660f, #f08a35);
}

html, body { background: var(--paper) }

h2 { margin: 0; font: 700 1.25rem / 1.3 var(--font-heading) }

.panel {
  display: grid;
  grid-template-columns: minmax(0, 1fr);
  gap: 0.875rem;
  padding: 1rem;
  border: 1px solid var(--border);
  border-radius: var(--radius-card);
  background: var(--card);
}

.panel p { margin: 0 }
.hint { margin: 0; color: var(--muted-foreground); font-size: 0.8rem }
.ruled-out { color: light-dark(#a8321f, #f29c8b) }

/* Each trip has a color, wherever it's shown. */
[data-hue="1"] { --hue: light-dark(#2f62c9, #7ea6f7) }
[data-hue="2"] { --hue: light-dark(#8a45b8, #c79af0) }
[data-hue="3"] { --hue: light-dark(#c2336f, #f285b1) }
[data-hue="4"] { --hue: light-dark(#0b7d96, #5cc8e0) }
[data-hue="5"] { --hue: light-dark(#6a7413, #bcc85a) }
[data-hue="0"] { --hue: light-dark(#845a3a, #d0a888) }

label.inline { display: flex; gap: 0.75rem; align-items: center; white-space: nowrap }
label.inline select { flex: 1; min-width: 0 }

h3 { margin: 0 0 0.5rem; font: 600 0.95rem / 1.3 var(--font-sans) }

/* The key to a drawing. Each view gives its own entries their swatches. */
p.key { display: flex; flex-wrap: wrap; gap: 0.25rem 1rem; margin-top: 0.5rem; color: var(--muted-foreground); font-size: 0.8rem }
p.key span { display: flex; gap: 0.375rem; align-items: center }
p.key span::before { content: "" }
