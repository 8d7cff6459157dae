.shortlist { display: grid; gap: 0.75rem }
.summary { margin: 0.125rem 0 0; color: var(--muted-foreground) }
.uncounted { margin: 0 }
ol { display: grid; gap: 0.625rem; margin: 0; padding: 0; list-style: none }
li { margin: 0 }

button {
  display: grid;
  width: 100%;
  padding: 0.875rem 1rem;
  border: 1px solid var(--border);
  border-radius: var(--radius-card);
  text-align: start;
  white-space: normal;
  transition: border-color 0.15s, box-shadow 0.15s;
}

button:hover { border-color: var(--primary) }
button[aria-pressed="true"] { border: 1px solid var(--primary); box-shadow: 0 0 0 1px var(--primary) }

.offer { grid-template-columns: auto 1fr auto; gap: 0.25rem 0.625rem; align-items: center; background: var(--card) }
.name { font-size: 1.05rem }
.detour { color: var(--primary-text); font-size: 1.2rem; font-variant-numeric: tabular-nums }
.when, .carry { grid-column: 2 / -1; color: var(--muted-foreground); overflow-wrap: anywhere }
.carry { display: flex; gap: 0.375rem; align-items: center; color: inherit }
.carry :global(svg) { color: var(--carry) }

.place {
  display: grid;
  place-items: center;
  width: 1.75rem;
  height: 1.75rem;
  border-radius: 50%;
  background: var(--primary-text);
  color: var(--card);
  font-weight: 700;
}

.nearest { grid-template-columns: 1fr; gap: 0.125rem; border-style: dashed; border-color: var(--input) }
.nearest small { color: var(--muted-foreground) }

@media (800px <= width < 1200px) {
  ol { grid-template-columns: repeat(auto-fit, minmax(17rem, 1fr)) }
  .offer { height: 100%; align-content: start }
}

/* The look would fill a chosen card with Highlight, and leave its lines their own colors. */
@media (forced-colors: active) {
  button[aria-pressed="true"] {
    forced-color-adjust: auto;
    padding: calc(0.875rem - 3px) calc(1rem - 3px);
    border: 4px solid Highlight;
    background: ButtonFace;
    color: ButtonText;
  }
}
