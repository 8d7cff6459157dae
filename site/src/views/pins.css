.pin { color: var(--muted-foreground); cursor: pointer; outline: none }
.pin > * { transform: scale(var(--marker-scale, 1)) }
/* A click between a pin and its name, which may be to one side, chooses it too. */
.reach { fill: transparent }
.drop { font-size: 38px; transition: scale 0.15s; scale: 0.85 }
path { fill: var(--muted); stroke: var(--input); stroke-width: 4; stroke-linejoin: round }

.drop :global(svg) { stroke-width: 2.25 }

.listed { color: var(--primary-text) }
.listed path { fill: var(--card); stroke: var(--primary-text); stroke-width: 5 }
.shortlisted path { fill: var(--primary-text); stroke: var(--card) }
.shortlisted .drop, .pin:hover .drop { scale: 1 }
.pin[aria-pressed="true"] .drop { scale: 1.15 }
.pin[aria-pressed="true"] path { stroke: var(--ink); stroke-width: 6 }
.pin:focus-visible path { stroke: var(--carry); stroke-width: 10 }

text { text-anchor: middle; dominant-baseline: central; font-weight: 700 }
.number { fill: var(--card); font-size: 42px }

.label {
  fill: var(--ink);
  stroke: var(--land);
  stroke-width: 10;
  stroke-linejoin: round;
  paint-order: stroke;
  font-size: 33px;
  pointer-events: none;
}

.pin:not(.shortlisted, [aria-pressed="true"]) .label { font-weight: 500 }

/* A smaller plan has no room for all twelve names. */
@media (width < 1024px) {
  .pin:not(.shortlisted, [aria-pressed="true"]) .label { display: none }
}
