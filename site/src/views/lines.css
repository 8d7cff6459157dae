polyline { fill: none; stroke-linecap: round; stroke-linejoin: round; pointer-events: none }

.trip-line { stroke: var(--hue); stroke-width: 9; opacity: 0.8 }
.trip-line.open { stroke-width: 20; opacity: 1 }
.halo { stroke: var(--card); stroke-width: 30 }
.carry-line { stroke: var(--carry); stroke-width: 20 }
.halo.thin { stroke-width: 20; stroke-dasharray: 0.1 24 }
.approach-line { stroke: var(--ink); stroke-width: 14; stroke-dasharray: 0.1 24 }
