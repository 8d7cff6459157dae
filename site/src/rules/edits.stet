// The edits to a plan that take more than setting a field. They're a part of plan.stet's module so
// that they can be its methods.
part of plan

import ./week { clock }

// Adds a trip that starts from home and goes nowhere yet. It gets the lowest id that's free.
pub fn Plan.add_trip(edit self) {
  claim every trip in old @trips { trip.id != @trips.last()?.id }
  claim if old @has_distinct_ids() { @has_distinct_ids() }
  claim @trips.size == old @trips.size + 1 and @trips[@trips.size - 1].days_off.is_empty()
  claim identical(Plan { ..self, trips: @trips[..@trips.size - 1] }, old self)

  var id = 1
  while @trips.any(trip => trip.id == id) { id += 1 }
  @trips.push(Trip {
    id,
    name: "",
    stops: [:home],
    days: [:saturday],
    pace: :walk,
    leaves: clock(10),
    returns: clock(12),
  })
}

// These two take a trip's id, or none for all trips. A trip that has gone is left alone.
pub fn Plan.add_days_off(edit self, off: DaysOff, trip_id: Int?) {
  claim @days_off == if trip_id is none { old @days_off + [off] } else { old @days_off }
  claim @home == old @home and @parcel == old @parcel and @trips.size == old @trips.size
  claim if old @has_distinct_ids() {
    every i, before in old @trips {
      @trips[i]
        == if before.id == trip_id {
          Trip { ..before, days_off: before.days_off + [off] }
        } else {
          before
        }
    }
  }

  if edit @days_off_for(trip_id) is some(days_off) { days_off.push(off) }
}

pub fn Plan.remove_days_off(edit self, off: DaysOff, trip_id: Int?) {
  if edit @days_off_for(trip_id) is some(days_off) and days_off.find(off) is some(at) {
    _ = days_off.remove(at)
  }
}

fn Plan.days_off_for(self, trip_id: Int?) -> edit List<DaysOff>? {
  id = trip_id else return @days_off
  @trips[try @trips.find_where(trip => trip.id == id)].days_off
}

// Something on the map that can be dragged to another corner.
pub type Marker = home | stop(trip_id: Int, index: Size)

// A stop that has gone since it was picked up is left alone.
pub fn Plan.move(edit self, marker: Marker, corner: Corner) {
  claim @home == if marker == :home { corner } else { old @home }
  claim @parcel == old @parcel and @days_off == old @days_off and @trips.size == old @trips.size

  // No other stop moves, and no trip changes in any other way.
  claim every i, before in old @trips {
    after = @trips[i]
    after == Trip { ..before, stops: after.stops }
      and after.stops.size == before.stops.size
      and every at, stop in after.stops {
        stop == before.stops[at] or (marker == :stop(before.id, at) and stop == :at(corner))
      }
  }

  claim if marker is :stop(id, index) and old @has_distinct_ids() {
    every trip in @trips {
      if trip.id == id and index < trip.stops.size { trip.stops[index] == :at(corner) }
    }
  }

  match marker {
    :home => @home = corner
    :stop(id, index) => {
      if edit @trips.first_where(trip => trip.id == id) is some(trip) and index < trip.stops.size {
        trip.stops[index] = :at(corner)
      }
    }
  }
}
