main {
  display: grid;
  grid-template-columns: 19.5rem minmax(0, 1fr);
  grid-template-areas: "header header" "inputs outputs";
  gap: 1rem;
  align-items: start;
  max-width: 100rem;
  margin: 0 auto;
  padding: 1rem 1.25rem 3rem;
}

header { grid-area: header; display: flex; align-items: center; gap: 0.75rem }
hgroup { flex: 1; min-width: 0 }
h1 { margin: 0; font-size: 1.5rem; line-height: 1.2 }
hgroup p { margin: 0; color: var(--muted-foreground) }

.logo {
  display: grid;
  flex: none;
  place-items: center;
  width: 2.75rem;
  height: 2.75rem;
  border-radius: 0.75rem;
  background: var(--carry);
  color: white;
  font-size: 1.5rem;
}

.inputs { grid-area: inputs; display: grid; gap: 1rem }

.outputs {
  grid-area: outputs;
  display: grid;
  grid-template-columns: minmax(0, 1fr) 21rem;
  gap: 1rem;
  align-items: start;
}
