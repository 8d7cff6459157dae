// The journeys on which she might collect.
import ../town/corners { Corner }
import ./calendar { Date, is_off }
import ./chance { can_collect }
import ./days_off { really_makes, trips_as_made }
import ./onward { followed_by_date, followed_home, is_followed, is_followed_by_date, last_journeys }
import ./parcel { Parcel, latest_delivery }
import ./plan { Plan }
import ./point { Point, longest_hold, longest_shut }
import ./trip { Journey, Trip, comes_home, is_counted }
import ./visit { visit_to }
import ./week { weekday_of }

// The journeys of her usual week, each by itself.
pub fn usual_journeys_of(plan: Plan) -> List<Journey> {
  claim result.is_empty() == every trip in plan.trips { not is_counted(trip, plan.home) }
  claim every journey in result {
    any trip in plan.trips {
      any own in trip.journeys(plan.home) { journey == in_every_week(own) }
    }
  }

  claim every trip in plan.trips {
    every own in trip.journeys(plan.home) { result.has(in_every_week(own)) }
  }

  plan.trips.flat_map(trip => Trip { ..trip, days_off: [] }.journeys(plan.home))
}

pub spec fn in_every_week(journey: Journey) -> Journey {
  Journey { ..journey, dates: :all_but([]) }
}

// It's the way out or the way back of one of her trips, with the stops that the box goes on to.
pub spec fn is_her_journey(plan: Plan, journey: Journey) -> Bool {
  any trip in trips_as_made(plan) {
    any alone in trip.journeys(plan.home) { stands_for(plan, journey, alone, trip) }
  }
}

spec fn stands_for(plan: Plan, journey: Journey, alone: Journey, trip: Trip) -> Bool {
  lasts = last_journeys(trips_as_made(plan), plan.home)
  if plan.counts_days_off() {
    is_followed_by_date(journey, alone, trip, lasts)
  } else {
    is_followed(journey, alone, trip, lasts)
  }
}

// None of her journeys is made on a day that's off for it.
pub proof fn keeps_days_off(plan: Plan, journey: Journey, day: Int) {
  require is_her_journey(plan, journey), journey.is_made_on(day)
  claim any trip in plan.trips { trip.id == journey.trip_id and really_makes(plan, trip, day) }

  prove any trip in trips_as_made(plan) {
    trip.id == journey.trip_id and trip.days.has(weekday_of(day)) and not is_off(trip.days_off, day)
  }
}

spec fn is_in_reach(journey: Journey, parcel: Parcel, day: Int) -> Bool {
  parcel.first_day() - journey.longest_lag()
    <= day
    <= parcel.first_day() + latest_delivery + longest_shut + longest_hold
}

// With days off, only the days that are in reach are searched. That loses her no chance.
pub proof fn other_days_are_of_no_use(
  point: Point,
  parcel: Parcel,
  delivery: Int,
  journey: Journey,
  leg: Int,
  day: Int,
) {
  require 0 <= leg < journey.stops.size - 1, journey.leaves >= 0, parcel.deliveries().has(delivery)
  claim if can_collect(point, parcel, delivery, visit_to(point.corner, journey, leg), day) {
    is_in_reach(journey, parcel, day)
  }
}

// The journeys that she really makes.
pub fn journeys_of(plan: Plan) -> List<Journey> {
  claim every journey in result { is_her_journey(plan, journey) }

  // None is left out, on any of its days.
  claim if not plan.counts_days_off() {
    every trip in trips_as_made(plan) {
      every alone in trip.journeys(plan.home) {
        every day in trip.days {
          any journey in result {
            stands_for(plan, journey, alone, trip) and journey.days.has(day)
          }
        }
      }
    }
  }

  // With days off, none is left out on any date that it's made and could be of use.
  claim if plan.counts_days_off() {
    every trip in trips_as_made(plan) {
      every alone in trip.journeys(plan.home) {
        every day: Int {
          if alone.is_made_on(day) and is_in_reach(alone, plan.parcel, day) {
            any journey in result {
              stands_for(plan, journey, alone, trip) and journey.is_made_on(day)
            }
          }
        }
      }
    }
  }

  // If every trip brings her home, none has any bearing on another.
  claim if not plan.counts_days_off() and every trip in plan.trips { comes_home(trip, plan.home) } {
    result == trips_as_made(plan).flat_map(trip => trip.journeys(plan.home))
  }

  if plan.counts_days_off() {
    dated_journeys(trips_as_made(plan), plan.home, plan.parcel)
  } else {
    weekly_journeys(trips_as_made(plan), plan.home)
  }
}

fn weekly_journeys(trips: [Trip], home: Corner) -> List<Journey> {
  claim every journey in result {
    any trip in trips {
      any alone in trip.journeys(home) {
        is_followed(journey, alone, trip, last_journeys(trips, home))
      }
    }
  }

  claim every trip in trips {
    every alone in trip.journeys(home) {
      every day in trip.days {
        any journey in result {
          is_followed(journey, alone, trip, last_journeys(trips, home)) and journey.days.has(day)
        }
      }
    }
  }

  claim if every trip in trips { comes_home(trip, home) } {
    result == trips.flat_map(trip => trip.journeys(home))
  }

  lasts = last_journeys(trips, home)
  trips.flat_map(trip => followed_home(trip, home, lasts))
}

fn dated_journeys(trips: [Trip], home: Corner, parcel: Parcel) -> List<Journey> {
  claim every journey in result {
    any trip in trips {
      any alone in trip.journeys(home) {
        is_followed_by_date(journey, alone, trip, last_journeys(trips, home))
      }
    }
  }

  claim every trip in trips {
    every alone in trip.journeys(home) {
      every day: Int {
        if alone.is_made_on(day) and is_in_reach(alone, parcel, day) {
          any journey in result {
            is_followed_by_date(journey, alone, trip, last_journeys(trips, home))
              and journey.is_made_on(day)
          }
        }
      }
    }
  }

  lasts = last_journeys(trips, home)
  from = parcel.first_day()
  to = from + latest_delivery + longest_shut + longest_hold
  trips.flat_map(trip => followed_by_date(trip, home, lasts, from, to))
}

// With no days off, chance.stet's rule for a date alone applies, since her journeys are the same.
pub proof fn a_date_alone_keeps_her_journeys(plan: Plan, date: Date) {
  require not plan.has_days_off()

  spec dated = Plan { ..plan, parcel: Parcel { ..plan.parcel, earliest: date } }
  claim journeys_of(dated) == journeys_of(plan)
  claim every journey in journeys_of(plan) { journey.dates == :all_but([]) }
}
