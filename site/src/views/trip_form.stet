// The fields of the trip that's open.
import time
import ../rules/trip { Pace, Trip }
import ../rules/week { TimeOfDay, clock, day_of, time_of, toggled }
import ../state/editor
import ../state/planner
import ../town/corners { Corner }
import ./day_picker { DayPicker }
import ./stop_list { StopList }
import ./words

pub view TripForm(trip: Trip) {
  fn finish() {
    editor.close()
    Window.focus("trip-{trip.id}")
  }

  fn delete() {
    editor.delete_trip()
    Window.focus("trips")
  }

  <div class="trip-form">
    <div class="pair">
      <label>
        "Name"
        <input
          value={trip.name}
          placeholder="Such as Gym"
          maxlength="20"
          on.input={editor.change_trip(it => it.name = copy value, field: "name")}
        />
      </label>
      <label>
        "Going"
        <select value={trip.pace} on.change={editor.change_trip(it => it.pace = value)}>
          for pace in Pace.all key pace { <option value={pace.name}>{pace.label}</option> }
        </select>
      </label>
    </div>
    <StopList stops={trip.stops}/>
    <DayPicker
      label="I go on"
      chosen={trip.days}
      on.toggle={editor.change_trip(it => it.days = toggled(it.days, value))}
    />
    <Times trip={trip}/>
    <div class="pair">
      <button class="ghost danger" on.click={delete()}>"Delete trip"</button>
      <button on.click={finish()}>"Done"</button>
    </div>
  </div>
}

view Times(trip: Trip) {
  <div class="pair">
    <TimeField
      label="Leave at"
      minute={trip.leaves}
      on.set={editor.change_trip(it => it.leaves = value, field: "leaves")}
    />
    if trip.returns is some(returns) {
      <TimeField
        label="Start back at"
        minute={returns}
        on.set={editor.change_trip(it => it.returns = value, field: "returns")}
      />
    }
  </div>
  if note_on_return(trip, planner.plan.home) is some(note) { <p class="muted note">{note}</p> }
  <label>
    <input
      type="checkbox"
      checked={trip.returns is not none}
      on.change={editor.change_trip(
        it => it.returns = if checked { time_of(it.leaves + clock(2)) } else { none }
      )}
    />
    "I come back the same way"
  </label>
}

fn note_on_return(trip: Trip, home: Corner) -> Text? {
  back = try trip.starts_back(home)
  if time_of(back) != trip.returns {
    return "You only get there at {words.time(back)}, so you start back then."
  }

  if day_of(back) > 0 { "You start back the next day." } else { none }
}

view TimeField(label: Str, minute: TimeOfDay, on.set: TimeOfDay) {
  <label>
    {label}
    <input
      type="time"
      value={time.TimeOfDay.from_ms_since_midnight(minute * 60_000)}
      on.input={on.set(clock(value.hour, value.minute))}
    />
  </label>
}
