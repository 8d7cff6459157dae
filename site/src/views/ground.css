polyline, path { fill: none; stroke-linecap: round; stroke-linejoin: round }

.land { fill: var(--land) }
.park { fill: light-dark(#cfe3b8, #22352a) }
.trees { stroke: light-dark(#b1d096, #2d4835); stroke-width: 36 }
.houses { fill: light-dark(#e5dac4, #2a2f33) }
.river { stroke: var(--water); stroke-width: 104 }
.pond { fill: var(--water) }

.curb { stroke: light-dark(#d9cdb4, #15181a); stroke-width: 42 }
.street { stroke: light-dark(#fffefb, #3b4247); stroke-width: 36 }
.curb[data-kind="main"] { stroke-width: 50 }
.street[data-kind="main"] { stroke: light-dark(#fff5d6, #4b4d49); stroke-width: 44 }
.curb[data-kind="path"] { stroke: none }
.street[data-kind="path"] { stroke: light-dark(#eef4df, #35463a); stroke-width: 28 }

text {
  fill: light-dark(#74695a, #aab1b5);
  font-size: 25px;
  text-anchor: middle;
  dominant-baseline: central;
}

.river-name { fill: light-dark(#47799a, #7fb0cc); font: italic 32px var(--font-heading) }
.scale { stroke: light-dark(#74695a, #aab1b5); stroke-width: 3 }
