// Home, and the stops of her trips, on the map.
import icons { Icon }
import ../rules/trip { Trip }
import ../state/editor
import ../state/planner
import ../town/corners { Corner }
import ../town/streets { address }
import ./draggable { Draggable }
import ./labels { marker_drops }
import ./lines { hue }
import ./words

// While a trip is open, a click near any corner makes that its next stop. The field under the
// trip's stops does the same for a keyboard.
pub view CornerTargets(trip: Trip) {
  <g data-hue={hue(trip.id)} aria-hidden="true">
    for corner in Corner.all key corner {
      <g
        class="corner"
        role="presentation"
        data-corner={corner}
        data-tip={address(corner)}
        transform="translate({corner.x} {corner.y})"
        on.click={editor.add_stop(corner)}
      >
        <circle class="reach" r="105"/>
        <circle class="dot" r="13"/>
      </g>
    }
  </g>
}

pub view Markers() {
  live drops = marker_drops(planner.plan)

  <Draggable marker={:home} corner={planner.plan.home}>
    <g class="home">
      <rect x="-36" y="-36" width="72" height="72" rx="20"/>
      <Icon name={icons.house} x="-22" y="-22" width="44" height="44"/>
      <text class="label" y={@drops.home}>"Home"</text>
    </g>
  </Draggable>
  for trip in planner.plan.trips {
    <StopMarkers trip={trip} drop={@drops.trips.get(trip.id)}/>
  }
}

// A trip's name goes by its last stop that isn't home.
view StopMarkers(trip: Trip, drop: Int?) {
  live named = trip.stops.find_last_where(stop => stop != :home)

  for index, stop in trip.stops key index {
    :at(corner) = stop else continue
    <Draggable marker={:stop(trip.id, index)} corner={corner}>
      <g class="stop" data-hue={hue(trip.id)}>
        <circle class="reach" r="30"/>
        <circle class="ring" r="17"/>
        if index == @named {
          <text class="label" y={drop}>{words.trip_name(trip)}</text>
        }
      </g>
    </Draggable>
  }
}
