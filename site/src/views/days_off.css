.days-off { outline: none }
ul { display: grid; grid-template-columns: minmax(0, 1fr); gap: 0.5rem; margin: 0; padding: 0; list-style: none }

li {
  display: grid;
  grid-template-columns: minmax(0, 1fr) auto;
  align-items: center;
  margin: 0;
  padding-inline-start: 0.625rem;
  border-inline-start: 4px solid var(--hue, var(--ink));
}

li strong { overflow-wrap: anywhere }
li span { color: var(--muted-foreground); font-size: 0.85rem }
li button { grid-area: 1 / 2 / span 2 }

form { display: grid; grid-template-columns: minmax(0, 1fr); gap: 0.625rem }
.pair { display: grid; grid-template-columns: repeat(2, minmax(0, 1fr)); gap: 0.5rem }
.pair input { width: 100%; min-width: 0; padding-inline: 0.5rem }
.pair .inline { gap: 0.5rem }
