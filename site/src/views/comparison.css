.comparison { grid-column: 1 / -1; padding: 1.125rem 1.25rem; --background: var(--card) }
.comparison :global(td) { white-space: normal }
.link { font-weight: 600 }
