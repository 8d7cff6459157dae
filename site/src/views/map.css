.map { overflow: hidden; border: 1px solid var(--border); border-radius: var(--radius-card); background: var(--card) }
#plan { display: block; width: 100%; user-select: none }

.caption {
  display: flex;
  flex-wrap: wrap;
  gap: 0.25rem 1rem;
  align-items: center;
  justify-content: space-between;
  padding: 0.625rem 1rem;
  border-top: 1px solid var(--border);
}

.caption p { margin: 0; overflow-wrap: anywhere }
.approach::before { width: 1.25rem; border-top: 4px dotted var(--ink) }
.carried::before { width: 1.25rem; border-top: 6px solid var(--carry); border-radius: 3px }
