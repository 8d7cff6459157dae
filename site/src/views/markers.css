.corner { cursor: copy }
.reach { fill: transparent }
.dot { fill: var(--card); stroke: var(--hue); stroke-width: 4; transition: scale 0.1s }
.corner:hover .dot { fill: var(--hue); scale: 1.7 }

.home, .stop { scale: var(--marker-scale, 1) }
.home { color: var(--paper); font-size: 44px }
.home rect { fill: var(--ink); stroke: var(--card); stroke-width: 5 }

.ring { fill: var(--card); stroke: var(--hue); stroke-width: 10 }

text { text-anchor: middle; dominant-baseline: central; font-weight: 700 }

.label {
  fill: var(--hue, var(--ink));
  stroke: var(--land);
  stroke-width: 10;
  stroke-linejoin: round;
  paint-order: stroke;
  font-size: 33px;
}
