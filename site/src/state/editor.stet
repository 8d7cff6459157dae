// The trip that's open for editing. There's no draft: each change goes straight into the plan, so
// the shortlist keeps up as she draws.
import ../rules/example { example }
import ../rules/trip { Trip }
import ../town/corners { Corner }
import ./planner

var open_id: Int? = none

// This is none once the trip has gone, as after an Undo.
pub live trip = planner.plan.trips.first_where(trip => trip.id == @open_id)

pub fn open(id: Int) { @open_id = id }

pub fn close() { @open_id = none }

pub fn add_trip() {
  planner.change(plan => plan.add_trip())
  @open_id = planner.plan.trips.last()?.id
}

pub fn change_trip(make_change: pure fn(edit Trip), field: Str? = none) {
  id = @open_id else return
  planner.change(
    plan => {
      if edit plan.trips.first_where(trip => trip.id == id) is some(found) {
        make_change(edit found)
      }
    },
    field: field.map(name => "{name} of trip {id}"),
  )
}

pub fn add_stop(corner: Corner) {
  home = planner.plan.home
  change_trip(it => it.add_stop(corner, home))
}

pub fn remove_stop(index: Size) {
  if planner.catch_up() { return }
  change_trip(trip => { _ = trip.stops.remove(index) })
}

pub fn move_stop(from: Size, to: Size) {
  if planner.catch_up() { return }
  change_trip(trip => {
    moved = trip.stops.remove(from)
    trip.stops.insert(to, moved)
  })
}

pub fn delete_trip() {
  id = @open_id
  planner.change(plan => plan.trips.retain(trip => trip.id != id))
  close()
}

pub fn clear_trips() {
  planner.change(plan => plan.trips.clear())
  close()
}

pub fn restore_example() { planner.change(plan => plan.trips = example.trips) }
