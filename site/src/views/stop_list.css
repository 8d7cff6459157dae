.stops { display: grid; grid-template-columns: minmax(0, 1fr); gap: 0.375rem }
.stop-name { flex: 1; min-width: 0; font-size: 0.9rem }
.stops :global(ul:not([role])) { gap: 0.25rem }
.stops :global(li:has(.stop-name)) { gap: 0.125rem; padding: 0.125rem }
