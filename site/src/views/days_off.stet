// The dates on which she doesn't make her trips, to add to and remove from.
import icons { Icon }
import ../rules/calendar { DaysOff, first_date, last_date, read_date }
import ../rules/trip { Trip }
import ../state/planner
import ./lines { hue }
import ./words

// With no trip, they're for all of them.
data Row { off: DaysOff, trip_id: Int?, whose: Text }

pub view DaysOffList() {
  live rows = {
    shared = planner.plan.days_off.map(off => Row { off, trip_id: none, whose: "All trips" })
    own = planner.plan.trips.flat_map(trip => {
      trip.days_off.map(off => Row { off, trip_id: trip.id, whose: words.trip_name(trip) })
    })

    (shared + own).sorted_by(row => row.off.first)
  }

  <section id="days-off" class="panel days-off" aria-label="Days off" tabindex="-1">
    <h2>"Days off"</h2>
    if @rows.is_empty() {
      <p class="muted">"None yet. Add the dates on which you'll skip a trip, or all of them."</p>
    } else {
      <ul>
        for i, row in @rows key i { <Entry row={row}/> }
      </ul>
    }
    <NewDaysOff trips={planner.plan.trips}/>
  </section>
}

view Entry(row: Row) {
  fn remove() {
    (off, trip_id) = (row.off, row.trip_id)
    planner.change(plan => plan.remove_days_off(off, trip_id))
  }

  <li data-hue={row.trip_id.map(id => hue(id))}>
    <strong>{row.whose}</strong>
    <span>{words.days_off(row.off)}</span>
    <button
      class="ghost icon small"
      aria-label="Remove days off for {row.whose}, {words.days_off(row.off)}"
      on.click={remove()}
    >
      <Icon name={icons.x}/>
    </button>
  </li>
}

// Nothing here is part of the plan until she adds it.
view NewDaysOff(trips: List<Trip>) {
  var first = ""
  var last = ""
  var trip_id: Int? = none
  var problem: Text? = none

  // A new trip may be given the id of one that has gone, and mustn't be chosen in its place.
  task forget_trip {
    run while @trip_id is some(id) and not trips.any(trip => trip.id == id)

    @trip_id = none
  }

  fn add() {
    off = read_days_off(@first, @last) catch Refusal(refusal) {
      @problem = Text(refusal.message)
      return
    }

    chosen = @trip_id
    if chosen is not none and planner.catch_up() { return }
    planner.change(plan => plan.add_days_off(off, chosen))
    (@first, @last, @problem) = ("", "", none)
  }

  <form novalidate on.submit={add()}>
    <div class="pair">
      <label>
        "First date"
        <input type="date" min={first_date} max={last_date} value={edit @first}/>
      </label>
      <label>
        "Last date"
        <input type="date" min={first_date} max={last_date} value={edit @last}/>
      </label>
    </div>
    <div class="pair">
      <label class="inline">
        "For"
        <select value={edit @trip_id}>
          <option value="">"All trips"</option>
          for trip in trips { <option value={trip.id}>{words.trip_name(trip)}</option> }
        </select>
      </label>
      <button><Icon name={icons.plus}/>"Add days off"</button>
    </div>
    if @problem is some(message) { <p class="ruled-out" role="alert">{message}</p> }
  </form>
}

data Refusal { message: Text }

// A date that's half typed reads as blank.
fn read_days_off(first_text: Str, last_text: Str) -> DaysOff {
  if first_text.is_empty() or last_text.is_empty() {
    fail Refusal { message: "Give a first and a last date. For one day, they're the same." }
  }

  first = read_date(first_text) else fail Refusal { message: words.date_range }
  last = read_date(last_text) else fail Refusal { message: words.date_range }
  if last < first {
    fail Refusal { message: "Days off can't end before they begin." }
  }

  DaysOff { first, last }
}
