// The journeys on which she might collect, which are the ways out and back of her counted trips.
import ../town/corners { Corner }
import ./calendar { Date, is_off }
import ./chance { can_collect }
import ./days_off { really_makes, trips_as_made }
import ./following { Weeks, followed, is_followed }
import ./onward { last_journeys }
import ./parcel { Parcel, latest_delivery }
import ./plan { Plan }
import ./point { Point, longest_hold, longest_shut }
import ./trip { Journey, Trip, comes_home, should_be_counted }
import ./visit { visit_to }
import ./week { weekday_of }

// The journeys that she really makes.
pub fn journeys_of(plan: Plan) -> List<Journey> {
  claim every journey in result { is_her_journey(plan, journey) }

  // None is left out on any day that it's made, unless days off count and that day is of no use.
  claim every trip in trips_as_made(plan) {
    every alone in trip.journeys(plan.home) {
      every day: Int {
        if must_be_searched(plan, alone, day) {
          any journey in result {
            stands_for(plan, journey, alone, trip) and journey.is_made_on(day)
          }
        }
      }
    }
  }

  // If no days off count and every trip brings her home, none has any bearing on another.
  spec are_independent = not plan.counts_days_off()
    and every trip in plan.trips { comes_home(trip, plan.home) }
  claim if are_independent {
    result == trips_as_made(plan).flat_map(trip => trip.journeys(plan.home))
  }

  all_followed(trips_as_made(plan), plan.home, weeks_of(plan))
}

// The claims of this and of `weeks_of` are only steps for the proof of `journeys_of`.
fn all_followed(trips: [Trip], home: Corner, weeks: Weeks) -> List<Journey> {
  spec are_independent = weeks == :alike and every trip in trips { comes_home(trip, home) }
  claim if are_independent { result == trips.flat_map(trip => trip.journeys(home)) }

  lasts = last_journeys(trips, home)
  var journeys = List<Journey>()
  for at, trip in trips {
    invariant if are_independent {
      journeys == trips[..at].flat_map(done => done.journeys(home))
    }

    spec before = journeys
    for way, alone in trip.journeys(home) {
      invariant if are_independent { journeys == before + trip.journeys(home)[..way] }

      journeys.append(followed(alone, trip, lasts, weeks))
    }
  }

  journeys
}

// A parcel can only be at a point from its first day until the latest that any could hold it.
fn weeks_of(plan: Plan) -> Weeks {
  claim (result == :alike) == not plan.counts_days_off()
  claim every alone: Journey {
    every day: Int {
      result.covers(alone, day) == must_be_searched(plan, alone, day)
    }
  }

  if not plan.counts_days_off() { return :alike }
  first = plan.parcel.first_day()
  :differing(first, first + latest_delivery + longest_shut + longest_hold)
}

// The journeys of her usual week, each by itself.
pub fn usual_journeys_of(plan: Plan) -> List<Journey> {
  claim result.is_empty() == every trip in plan.trips { not should_be_counted(trip, plan.home) }
  claim every journey in result {
    any trip in plan.trips {
      any own in trip.journeys(plan.home) { journey == in_every_week(own) }
    }
  }

  claim every trip in plan.trips {
    every own in trip.journeys(plan.home) { result.has(in_every_week(own)) }
  }

  plan.trips.flat_map(trip => Trip { ..trip, days_off: [] }.journeys(plan.home))
}

pub spec fn in_every_week(journey: Journey) -> Journey {
  Journey { ..journey, dates: :all_but([]) }
}

// It's the way out or the way back of one of her trips, with the stops that the box goes on to.
pub spec fn is_her_journey(plan: Plan, journey: Journey) -> Bool {
  any trip in trips_as_made(plan) {
    any alone in trip.journeys(plan.home) { stands_for(plan, journey, alone, trip) }
  }
}

spec fn stands_for(plan: Plan, journey: Journey, alone: Journey, trip: Trip) -> Bool {
  lasts = last_journeys(trips_as_made(plan), plan.home)
  is_followed(journey, alone, trip, lasts, not plan.counts_days_off())
}

spec fn must_be_searched(plan: Plan, alone: Journey, day: Int) -> Bool {
  alone.is_made_on(day) and (not plan.counts_days_off() or is_in_reach(alone, plan.parcel, day))
}

spec fn is_in_reach(journey: Journey, parcel: Parcel, day: Int) -> Bool {
  parcel.first_day() - journey.longest_lag()
    <= day
    <= parcel.first_day() + latest_delivery + longest_shut + longest_hold
}

// With days off, only the days that are in reach are searched. That loses her no chance.
pub proof fn other_days_are_of_no_use(
  point: Point,
  parcel: Parcel,
  delivery: Int,
  journey: Journey,
  leg: Int,
  day: Int,
) {
  require 0 <= leg < journey.stops.size - 1, journey.leaves >= 0, parcel.deliveries().has(delivery)
  claim if can_collect(point, parcel, delivery, visit_to(point.corner, journey, leg), day) {
    is_in_reach(journey, parcel, day)
  }
}

// None of her journeys is made on a day that's off for it.
pub proof fn keeps_days_off(plan: Plan, journey: Journey, day: Int) {
  require is_her_journey(plan, journey), journey.is_made_on(day)
  claim any trip in plan.trips { trip.id == journey.trip_id and really_makes(plan, trip, day) }

  prove any trip in trips_as_made(plan) {
    trip.id == journey.trip_id and trip.days.has(weekday_of(day)) and not is_off(trip.days_off, day)
  }
}

// With no days off, chance.stet's rule for a date alone applies, since her journeys are the same.
pub proof fn a_date_alone_keeps_her_journeys(plan: Plan, date: Date) {
  require not plan.has_days_off()

  spec dated = Plan { ..plan, parcel: Parcel { ..plan.parcel, earliest: date } }
  claim journeys_of(dated) == journeys_of(plan)
  claim every journey in journeys_of(plan) { journey.dates == :all_but([]) }
}
