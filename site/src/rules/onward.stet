// Where the box goes when the trip on which she collects it ends away from home.
import ../town/corners { Corner }
import ./trip { Journey, Trip, comes_home, is_way_back, is_way_out, should_be_counted }
import ./week { day_of, minutes_a_day }

// A journey, on the trip that begins on a certain day.
data Departure { journey: Journey, day: Int }

fn Departure.moment(self) -> Int { @day * minutes_a_day + @journey.leaves }

// She makes `journey` on `day`. It goes from where `before` left the box to another corner, and
// sets out later than `before` did, but in time.
spec fn can_follow(journey: Journey, day: Int, before: Departure, deadline: Int) -> Bool {
  corner = before.journey.stops.last()
  journey.is_made_on(day)
    and journey.stops.first() == corner
    and journey.stops.last() != corner
    and before.day * minutes_a_day + before.journey.leaves
      < day * minutes_a_day + journey.leaves
      < deadline
}

// It's the first that can follow. Of two in the same minute, it's the first in the list.
spec fn is_next(next: Departure, before: Departure, journeys: [Journey], deadline: Int) -> Bool {
  journeys.has(next.journey)
    and can_follow(next.journey, next.day, before, deadline)
    and every place, other in journeys {
      every day: Int {
        lead = (day - next.day) * minutes_a_day + other.leaves - next.journey.leaves
        if can_follow(other, day, before, deadline) {
          lead > 0 or (lead == 0 and journeys[..place + 1].has(next.journey))
        }
      }
    }
}

spec fn is_stranded(before: Departure, journeys: [Journey], deadline: Int) -> Bool {
  every journey in journeys {
    every day: Int { not can_follow(journey, day, before, deadline) }
  }
}

fn next_after(before: Departure, journeys: [Journey], deadline: Int) -> Departure? {
  // So no journey sets out twice in the time that's left.
  require deadline <= before.moment() + minutes_a_day
  claim if result is some(next) { is_next(next, before, journeys, deadline) }
  claim if result is none { is_stranded(before, journeys, deadline) }

  corner = before.journey.stops.last()
  var first: Departure? = none
  for journey in journeys {
    if journey.stops.first() != corner or journey.stops.last() == corner { continue }
    day = day_of(before.moment() - journey.leaves) + 1
    is_sooner = day * minutes_a_day + journey.leaves < (first?.moment() else deadline)
    if is_sooner and journey.is_made_on(day) { first = Departure { journey, day } }
  }

  first
}

spec fn ends_at_home(journey: Journey) -> Bool { journey.stops.last() == journey.home }

// The box goes on from `start` with one next journey after another, until one of them ends at home
// or there's none. If one stops at home before its end, visit.stet puts the box down there.
spec fn is_way_on(
  taken: [Departure],
  start: Departure,
  journeys: [Journey],
  deadline: Int,
) -> Bool {
  last = taken.last() else start
  is_run(taken, start, journeys, deadline)
    and (ends_at_home(last.journey) or is_stranded(last, journeys, deadline))
}

// Each of them is the next after the one before it, which hasn't got the box home.
spec fn is_run(taken: [Departure], start: Departure, journeys: [Journey], deadline: Int) -> Bool {
  every i, next in taken {
    before = if i == 0 { start } else { taken[i - 1] }
    not ends_at_home(before.journey) and is_next(next, before, journeys, deadline)
  }
}

fn departures_after(start: Departure, journeys: [Journey], deadline: Int) -> List<Departure> {
  require deadline <= start.moment() + minutes_a_day
  claim terminates
  claim is_way_on(result, start, journeys, deadline)

  var taken = List<Departure>(), before = start
  while before.journey.stops.last() != before.journey.home {
    invariant before == (taken.last() else start) and start.moment() <= before.moment()
    invariant is_run(taken, start, journeys, deadline)
    decreases max(0, deadline - before.moment())

    before = next_after(before, journeys, deadline) else break
    taken.push(before)
  }

  taken
}

// It's a counted one-way trip, or the way back of a counted there-and-back trip.
spec fn is_last_of(journey: Journey, trip: Trip, home: Corner) -> Bool {
  should_be_counted(trip, home)
    and if trip.returns is none {
      is_way_out(journey, trip, home)
    } else {
      is_way_back(journey, trip, home)
    }
}

// The journeys that can take a waiting box, in the order of her list.
pub fn last_journeys(trips: [Trip], home: Corner) -> List<Journey> {
  spec counted = trips.filter(trip => should_be_counted(trip, home))
  claim result.size == counted.size
  claim every i, journey in result { is_last_of(journey, counted[i], home) }

  trips.filter_map(trip => trip.journeys(home).last())
}

// The stops that the box goes on to once `trip`, begun on `day`, is over.
pub fn stops_after(trip: Trip, day: Int, home: Corner, lasts: [Journey]) -> List<Corner> {
  claim if comes_home(trip, home) { result.is_empty() }

  spec set_out = day * minutes_a_day + trip.leaves
  claim every journey: Journey {
    if is_last_of(journey, trip, home) {
      any taken: List<Departure> {
        is_way_on(taken, Departure { journey, day }, lasts, set_out + 24 * 60)
          and result == taken.flat_map(next => next.journey.stops[1..])
      }
    }
  }

  journey = trip.journeys(home).last() else return []
  deadline = day * minutes_a_day + trip.leaves + minutes_a_day
  departures_after(Departure { journey, day }, lasts, deadline)
    .flat_map(next => next.journey.stops[1..])
}
