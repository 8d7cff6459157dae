.map { overflow: hidden; border: 1px solid var(--border); border-radius: var(--radius-card); background: var(--card) }

/* The margin keeps the zoom buttons off the corners in the bottom row. */
#plan { display: block; width: 100%; margin-bottom: 0.75rem; overflow: visible; user-select: none }
.map :global(.zoomable-frame) { background: var(--land) }

.caption {
  display: flex;
  flex-wrap: wrap;
  gap: 0.25rem 1rem;
  align-items: center;
  justify-content: space-between;
  padding: 0.625rem 1rem;
  border-top: 1px solid var(--border);
}

.caption button { flex: none }
.caption p { margin: 0; overflow-wrap: anywhere }
.approach::before { width: 1.25rem; border-top: 4px dotted var(--ink) }
.carried::before { width: 1.25rem; border-top: 6px solid var(--carry); border-radius: 3px }

@media (width < 800px) {
  /* Pins and names are drawn larger, as the plan is so small. */
  .map { --marker-scale: 1.35 }
  #plan { margin-bottom: 2rem }
  .drawing .caption { flex-wrap: nowrap; font-size: 0.85rem }

  /* The trip's fields are further down, and she needs to see both. */
  .map.drawing { position: sticky; top: 0; z-index: 5; box-shadow: 0 4px 12px rgb(0 0 0 / 0.2) }
}

@media (height < 500px) {
  .map.drawing { position: static }
}

/* The map keeps its own colors, so its key has to. Its names all get the strongest of them. */
@media (forced-colors: active) {
  .key span::before { forced-color-adjust: none }
  #plan :global(text:not(.number)) { fill: var(--ink) }
}
