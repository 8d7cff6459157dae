ul { display: flex; gap: 1rem; margin: 0; padding: 0; list-style: none }
li { display: grid; flex: 0 1 8rem; min-width: 0; margin: 0; align-content: start }
small { color: var(--muted-foreground) }

svg { width: 100%; margin-bottom: 0.375rem; stroke-width: 6; stroke-linejoin: round }
.space { fill: var(--muted); stroke: var(--input) }
.door { fill: none; stroke: var(--input); stroke-width: 9 }
.fits .door { stroke: var(--primary) }

.box { stroke: #8a5a26 }
.box .top { fill: #ecc590 }
.box .side { fill: #c48f4d }
.box .front { fill: #dcab6b }
