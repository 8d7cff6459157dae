// Her weekly trips, one of which may be open for editing.
import icons { Icon }
import ../rules/trip { Trip }
import ../state/editor
import ../state/planner
import ../town/corners { Corner }
import ../town/routes { length }
import ../town/streets { address }
import ./lines { hue }
import ./trip_form { TripForm }
import ./words

pub view TripList() {
  <section id="trips" class="panel trips" aria-label="Your weekly trips" tabindex="-1">
    <h2>"Your weekly trips"</h2>
    if planner.is_unreadable {
      <p class="ruled-out" role="alert">
        "Your saved plan couldn't be read, so this is the example. A change will replace it."
      </p>
    }
    <label class="inline">
      "Home"
      <select value={planner.plan.home} on.change={planner.change(plan => plan.home = value)}>
        for corner in Corner.all.sorted_by(address) key corner {
          <option value={corner.name}>{address(corner)}</option>
        }
      </select>
    </label>
    if planner.plan.trips.is_empty() {
      <p class="muted">
        "No trips yet. Add one that you make every week, such as to work or to school."
      </p>
    } else {
      <ul>
        for trip in planner.plan.trips { <Row trip={trip}/> }
      </ul>
      <p class="hint">"Drag Home or a stop on the map to move it."</p>
    }
    <div class="buttons">
      <button class="primary" on.click={editor.add_trip()}>
        <Icon name={icons.plus}/>"Add a trip"
      </button>
      if planner.plan.trips.is_empty() {
        <button class="ghost" on.click={editor.restore_example()}>"Show the example"</button>
      } else {
        <button class="ghost" on.click={editor.clear_trips()}>"Clear all trips"</button>
      }
    </div>
  </section>
}

view Row(trip: Trip) {
  live is_open = editor.trip?.id == trip.id

  task reveal_form {
    run while @is_open

    Window.scroll_into_view("trip-row-{trip.id}")
  }

  <li id="trip-row-{trip.id}" data-hue={hue(trip.id)} class.open={@is_open}>
    <button
      id="trip-{trip.id}"
      class="plain trip"
      aria-label="Edit {words.trip_name(trip)}"
      aria-expanded={@is_open}
      on.click={if @is_open { editor.close() } else { editor.open(trip.id) }}
    >
      <span class="pace">
        <Icon name={if trip.pace == :bike { icons.bike } else { icons.footprints }}/>
      </span>
      <strong>{words.trip_name(trip)}</strong>
      <span class="length">{words.meters(length(trip.corners(planner.plan.home)))}</span>
      <small class.ruled-out={not trip.is_counted(planner.plan.home)}>
        {schedule(trip, planner.plan.home)}
      </small>
    </button>
    if @is_open { <TripForm trip={trip}/> }
  </li>
}

fn schedule(trip: Trip, home: Corner) -> Text {
  if trip.days.is_empty() { return "Not counted until it has a day" }
  if not trip.is_counted(home) { return "Not counted until it goes somewhere" }
  out = "{words.days(trip.days)} at {words.time(trip.leaves)}"
  if trip.starts_back(home) is some(back) {
    "{out}, starts back at {words.time(back)}"
  } else {
    out
  }
}
