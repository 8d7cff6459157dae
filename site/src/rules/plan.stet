// All that she has told the page, which is what's saved.
import json { Json }
import ../town/corners { Corner }
import ./calendar { DaysOff }
import ./parcel { Parcel }
import ./trip { Trip }

part edits

// `days_off` are those for all trips.
pub data Plan { home: Corner, trips: List<Trip>, parcel: Parcel, days_off: List<DaysOff> = [] }
pub Plan is Json

pub fn Plan.has_days_off(self) -> Bool {
  not @days_off.is_empty() or @trips.any(trip => not trip.days_off.is_empty())
}

// Without an earliest date, there's no telling which days they are.
pub fn Plan.counts_days_off(self) -> Bool { @parcel.earliest is not none and @has_days_off() }

// Advice names its trip by the id, so no two trips may share one.
pub fn Plan.has_distinct_ids(self) -> Bool {
  every later in 0..@trips.size {
    every earlier in 0..later { @trips[earlier].id != @trips[later].id }
  }
}
