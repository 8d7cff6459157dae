// Home, and the stops of her trips, on the map.
import icons { Icon }
import ../rules/trip { Trip }
import ../state/editor
import ../state/planner
import ../town/corners { Corner }
import ../town/streets { address }
import ./lines { hue }
import ./words

// While a trip is open, a click near any corner makes that its next stop. The field under the
// trip's stops does the same for a keyboard.
pub view CornerTargets(trip: Trip) {
  <g data-hue={hue(trip)} aria-hidden="true">
    for corner in Corner.all key corner {
      <g
        class="corner"
        data-corner={corner}
        data-tip={address(corner)}
        transform="translate({corner.x} {corner.y})"
        on.click={editor.add_stop(corner)}
      >
        <circle class="reach" r="105"/>
        <circle class="dot" r="13"/>
      </g>
    }
  </g>
}

pub view Markers() {
  for trip in planner.plan.trips { <Destination trip={trip}/> }

  home = planner.plan.home

  <g class="home" transform="translate({home.x} {home.y})">
    <rect x="-36" y="-36" width="72" height="72" rx="20"/>
    <Icon name={icons.house} x="-22" y="-22" width="44" height="44"/>
    <text class="label" y="64">"Home"</text>
  </g>
}

// A trip's name goes by its last stop that isn't home.
view Destination(trip: Trip) {
  home = planner.plan.home
  corner = trip.corners(home).last_where(each => each != home) else return

  <g class="destination" data-hue={hue(trip)} transform="translate({corner.x} {corner.y})">
    <circle r="17"/>
    <text class="label" y="50">{words.trip_name(trip)}</text>
  </g>
}
