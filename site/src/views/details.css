.details { grid-column: 1 / -1; gap: 1.125rem; padding: 1.125rem 1.25rem }
header { display: flex; flex-wrap: wrap; gap: 0.5rem 0.75rem; align-items: center }
hgroup { flex: 1 1 14rem }
.terms { color: var(--muted-foreground) }
.verdict { display: flex; gap: 0.375rem; align-items: center }
.works { color: var(--primary-text) }

.kind {
  display: grid;
  place-items: center;
  width: 2.5rem;
  height: 2.5rem;
  border-radius: 0.625rem;
  background: var(--muted);
  font-size: 1.25rem;
}

.parts { display: grid; grid-template-columns: repeat(auto-fit, minmax(min(24rem, 100%), 1fr)); gap: 1.25rem 2rem; align-items: start }
.part { display: grid; gap: 1.25rem }
.part:empty { display: none }
