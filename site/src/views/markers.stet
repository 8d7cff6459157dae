// Home, and the stops of her trips, on the map.
import icons { Icon }
import ../rules/trip { Trip }
import ../state/planner
import ./lines { hue }
import ./words

pub view Markers() {
  for trip in planner.plan.trips { <Destination trip={trip}/> }

  home = planner.plan.home

  <g class="home" transform="translate({home.x} {home.y})">
    <rect x="-36" y="-36" width="72" height="72" rx="20"/>
    <Icon name={icons.house} x="-22" y="-22" width="44" height="44"/>
    <text class="label" y="64">"Home"</text>
  </g>
}

// A trip's name goes by its last stop that isn't home.
view Destination(trip: Trip) {
  home = planner.plan.home
  corner = trip.corners(home).last_where(each => each != home) else return

  <g class="destination" data-hue={hue(trip)} transform="translate({corner.x} {corner.y})">
    <circle r="17"/>
    <text class="label" y="50">{words.trip_name(trip)}</text>
  </g>
}
