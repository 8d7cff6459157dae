.marker { cursor: grab; touch-action: none }
.held { cursor: grabbing; filter: drop-shadow(0 8px 10px rgb(0 0 0 / 0.35)) }
