.comparison { padding: 1.125rem 1.25rem }
.comparison :global(td) { white-space: normal }
.link { font-weight: 600 }
small { display: block; font-weight: 400 }
.comparison :global(tr) { --row-background: var(--card) }
