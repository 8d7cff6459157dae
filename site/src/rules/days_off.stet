// Which of her trips she really makes, given her days off.
import ./calendar { DaysOff, day_for, is_off }
import ./plan { Plan }
import ./trip { Trip, should_be_counted }
import ./week { weekday_of }

// Her trips, each with all the days off that count for it.
pub fn trips_as_made(plan: Plan) -> List<Trip> {
  claim result.size == plan.trips.size
  claim every i, trip in result { trip == Trip { ..plan.trips[i], days_off: trip.days_off } }
  claim every i, trip in result {
    every day: Int {
      really_makes(plan, plan.trips[i], day)
        == (trip.days.has(weekday_of(day)) and not is_off(trip.days_off, day))
    }
  }

  plan.trips.map(trip => {
    Trip {
      ..trip,
      days_off: if plan.parcel.earliest is none { [] } else { trip.days_off + plan.days_off },
    }
  })
}

// A counted trip would have set out on that day, but for her days off.
pub fn skips_a_trip(plan: Plan, day: Int) -> Bool {
  claim result == any trip in plan.trips {
    should_be_counted(trip, plan.home)
      and trip.days.has(weekday_of(day))
      and not really_makes(plan, trip, day)
  }

  plan.parcel.earliest is not none and plan.trips.any(trip => {
    trip.days.has(weekday_of(day))
      and (is_off(trip.days_off, day) or is_off(plan.days_off, day))
      and trip.is_counted(plan.home)
  })
}

// The trip is on that weekday, and no days off that count, its own or all trips', include the day.
pub spec fn really_makes(plan: Plan, trip: Trip, day: Int) -> Bool {
  trip.days.has(weekday_of(day))
    and (plan.parcel.earliest is none
      or not (includes(trip.days_off, day) or includes(plan.days_off, day)))
}

spec fn includes(days_off: [DaysOff], day: Int) -> Bool {
  any off in days_off { day_for(off.first) <= day and day <= day_for(off.last) }
}
