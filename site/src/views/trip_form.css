.trip-form { display: grid; grid-template-columns: minmax(0, 1fr); gap: 0.75rem; padding: 0.25rem 0.5rem 0.5rem }
.pair { display: grid; grid-template-columns: repeat(2, minmax(0, 1fr)); gap: 0.5rem }
.pair input, .pair select { width: 100%; min-width: 0 }
.note { font-size: 0.85rem }
