main {
  display: grid;
  grid-template-columns: 19.5rem minmax(0, 1fr);
  grid-template-areas: "header header" "inputs outputs" "inputs all-points";
  grid-template-rows: auto auto 1fr;
  gap: 1rem;
  align-items: start;
  max-width: 100rem;
  margin: 0 auto;
  padding: 1rem 1.25rem 3rem;
}

header { grid-area: header; display: flex; align-items: center; gap: 0.75rem }
hgroup { flex: 1; min-width: 0 }
h1 { margin: 0; font-size: 1.5rem; line-height: 1.2 }
hgroup p { margin: 0; color: var(--muted-foreground) }

.logo {
  display: grid;
  flex: none;
  place-items: center;
  width: 2.75rem;
  height: 2.75rem;
  border-radius: 0.75rem;
  background: var(--carry);
  color: white;
  font-size: 1.5rem;
}

/* It scrolls by itself, so that the map stays in sight beside a long trip. */
.inputs {
  grid-area: inputs;
  position: sticky;
  top: 1rem;
  display: grid;
  grid-template-columns: minmax(0, 1fr);
  gap: 1rem;
  max-height: calc(100dvh - 2rem);
  overflow-y: auto;
  scrollbar-width: thin;
}

.outputs {
  grid-area: outputs;
  display: grid;
  grid-template-columns: minmax(0, 1fr) 21rem;
  gap: 1rem;
  align-items: start;
}

.all-points { grid-area: all-points }

/* Beside her trips, the table would be too narrow for its columns. */
@media (width < 1200px) {
  main { grid-template-areas: "header header" "inputs outputs" "all-points all-points" }
  .outputs { grid-template-columns: minmax(0, 1fr) }
}

/* On a phone the answer comes first, then what it's worked out from, and then the details. */
@media (width < 800px) {
  main { display: flex; flex-direction: column; align-items: stretch; padding: 0.75rem 0.75rem 2rem }
  .inputs, .outputs { display: contents }
  .inputs > :global(*) { order: 1 }
  .outputs > :global(.panel), .all-points { order: 2 }
  header { gap: 0.25rem }
  h1 { font-size: 1.3rem }
  hgroup p { font-size: 0.85rem; line-height: 1.3 }
  .logo { display: none }
}
