// The routes on the map.
import ../rules/visit { Visit }
import ../state/editor
import ../state/planner
import ../town/routes { route }
import ./ground { line_through }

// A trip keeps its color for as long as it exists. The colors are in style.css.
pub fn hue(trip_id: Int) -> Int { trip_id.floor_mod(6) }

pub view TripLines() {
  for i, trip in planner.plan.trips key trip.id {
    // Each line is nudged, so that trips along the same street lie side by side.
    nudge = if editor.trip?.id == trip.id { 0 } else { [0, -11, 11][i % 3] }
    <polyline
      class="trip-line"
      class.open={editor.trip?.id == trip.id}
      data-hue={hue(trip.id)}
      transform="translate({nudge} {nudge})"
      points={line_through(route(trip.corners(planner.plan.home)))}
    />
  }
}

// The way to the pickup point, and then the way that she carries the box.
pub view PickupLines(visit: Visit) {
  there = line_through(route(visit.stops()[..visit.leg + 2]))
  home = line_through(route(visit.carried_along))

  <polyline class="halo" points={home}/>
  <polyline class="carry-line" points={home}/>
  <polyline class="halo thin" points={there}/>
  <polyline class="approach-line" points={there}/>
}
