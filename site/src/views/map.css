.map { overflow: hidden; border: 1px solid var(--border); border-radius: var(--radius-card); background: var(--card) }
#plan { display: block; width: 100%; user-select: none }

.caption {
  display: flex;
  flex-wrap: wrap;
  gap: 0.25rem 1rem;
  align-items: center;
  justify-content: space-between;
  padding: 0.625rem 1rem;
  border-top: 1px solid var(--border);
}

.caption p { margin: 0; overflow-wrap: anywhere }
.legend { display: flex; gap: 1rem; color: var(--muted-foreground); font-size: 0.8rem }
.legend span::before { content: ""; display: inline-block; width: 1.25rem; margin-inline-end: 0.375rem; vertical-align: middle }
.approach::before { border-top: 4px dotted var(--ink) }
.carried::before { border-top: 6px solid var(--carry); border-radius: 3px }
