// What happens when a pickup point is inserted into a journey.
import ../town/corners { Corner }
import ../town/routes {
  distance, distances_are_sound, is_no_short_cut, length, meters_along, splits_at,
}
import ./trip { Journey }
import ./week { day_of }

// A call at a pickup point, straight after the journey's stop number `leg`.
pub data Visit {
  journey: Journey,
  leg: Int,
  // The minute in which she's at the door, counted from the start of the day that the trip begins.
  arrives: Int,
  // The meters that the call adds to the journey.
  detour: Int,
  // The stops that she makes with the box, from the pickup point to home, and the meters they take.
  carried_along: List<Corner>,
  carry: Int,
  // Where she's taken to go straight home from, if none of her marked stops gets the box there.
  assumed_from: Corner?,
}

// However they're worked out, a call saves no distance, and the box has to get from there to home.
pub spec fn is_plausible(visit: Visit, point: Corner) -> Bool {
  home = visit.journey.home
  visit.detour >= 0
    and visit.carried_along.first() == point
    and visit.carried_along.last() == home
    and visit.carry >= distance(point, home)
}

// The minute in which she'd be at the door, if she called straight after stop number `leg`.
pub spec fn minute_at_door(point: Corner, journey: Journey, leg: Int) -> Int {
  meters = meters_along(journey.stops[..leg + 1] + [point])
  journey.leaves + meters.floor_div(journey.pace.meters_a_minute)
}

spec fn is_call_on(visit: Visit, point: Corner, journeys: [Journey]) -> Bool {
  journeys.has(visit.journey)
    and 0 <= visit.leg < visit.journey.stops.size - 1
    and visit == visit_to(point, visit.journey, visit.leg)
}

spec fn has_calls(visits: [Visit], point: Corner, journey: Journey, legs: Int) -> Bool {
  every leg in 0..legs { visits.has(visit_to(point, journey, leg)) }
}

spec fn has_times(visits: [Visit], point: Corner, journey: Journey, legs: Int) -> Bool {
  every leg in 0..legs {
    any visit in visits {
      visit.journey == journey and visit.arrives == minute_at_door(point, journey, leg)
    }
  }
}

// Every way to call at `point` on one of the journeys.
pub fn visits_to(point: Corner, journeys: [Journey]) -> List<Visit> {
  // No call is left out, and none is made up.
  claim every journey in journeys {
    every leg in 0..journey.stops.size - 1 { result.has(visit_to(point, journey, leg)) }
  }

  claim every visit in result { is_call_on(visit, point, journeys) }

  // The rest follow from those and from `visit_to`'s. They're only steps for the callers' proofs.
  claim every visit in result { is_plausible(visit, point) }
  claim every visit in result {
    visit.arrives == minute_at_door(point, visit.journey, visit.leg)
  }

  claim every journey in journeys { has_times(result, point, journey, journey.stops.size - 1) }

  var visits = List<Visit>()
  for at, journey in journeys {
    // The proof is found without the invariants, but only by a long search.
    invariant every visit in visits { is_call_on(visit, point, journeys) }
    invariant every done in journeys[..at] { has_calls(visits, point, done, done.stops.size - 1) }
    invariant every done in journeys[..at] { has_times(visits, point, done, done.stops.size - 1) }

    for leg in 0..journey.stops.size - 1 {
      invariant every visit in visits { is_call_on(visit, point, journeys) }
      invariant every done in journeys[..at] { has_calls(visits, point, done, done.stops.size - 1) }
      invariant every done in journeys[..at] { has_times(visits, point, done, done.stops.size - 1) }
      invariant has_calls(visits, point, journey, leg)
      invariant has_times(visits, point, journey, leg)

      visits.push(visit_to(point, journey, leg))
    }
  }

  visits
}

pub fn visit_to(point: Corner, journey: Journey, leg: Int) -> Visit {
  require 0 <= leg < journey.stops.size - 1

  spec to_door = journey.stops[..leg + 1] + [point]
  spec from_door = [point] + journey.stops[leg + 1..]
  claim result.journey == journey and result.leg == leg

  // The time comes from how far she has gone when she's at the door, detour included.
  spec minutes = result.arrives - journey.leaves
  spec speed = journey.pace.meters_a_minute
  claim minutes * speed <= meters_along(to_door) < (minutes + 1) * speed
  claim result.arrives == minute_at_door(point, journey, leg)
  claim minutes >= 0 and day_of(result.arrives) <= journey.longest_lag()

  // The detour is how much longer the whole journey gets.
  claim result.detour
    == meters_along(to_door) + meters_along(from_door) - meters_along(journey.stops)

  // The box goes wherever she goes until she's home.
  claim is_until_home(result.carried_along, from_door + journey.afterward + [journey.home])
  claim result.carry == meters_along(result.carried_along)
  claim is_plausible(result, point)

  // She's told of the one stretch that she didn't mark, and only if there is one.
  spec ahead = from_door + journey.afterward
  claim (result.assumed_from is none) == ahead.has(journey.home)
  claim if result.assumed_from is some(corner) {
    ahead.last() == corner and result.carried_along == ahead + [journey.home]
  }

  (from, to) = (journey.stops[leg], journey.stops[leg + 1])
  meters_to_door = length(journey.stops[..leg + 1]) + distance(from, point)
  marked = [point] + journey.stops[leg + 1..] + journey.afterward
  carried_along = until_home(marked + [journey.home])
  proof splits_at(journey.stops, leg)
  proof splits_at(journey.stops[leg..], 1)
  proof splits_at(from_door, 1)
  proof distances_are_sound(from, point, to)
  proof is_no_short_cut(carried_along)
  Visit {
    journey,
    leg,
    arrives: journey.leaves + meters_to_door.floor_div(journey.pace.meters_a_minute),
    detour: distance(from, point) + distance(point, to) - distance(from, to),
    carried_along,
    carry: length(carried_along),
    assumed_from: if marked.has(journey.home) { none } else { marked.last() },
  }
}

// The last of `stops` is home. She puts the box down the first time that she stops there.
spec fn is_until_home(carried_along: [Corner], stops: [Corner]) -> Bool {
  0 < carried_along.size <= stops.size and every i, stop in carried_along {
    stop == stops[i] and (stop == stops[stops.size - 1]) == (i == carried_along.size - 1)
  }
}

fn until_home(stops: [Corner]) -> List<Corner> {
  claim is_until_home(result, stops)

  first_time_home = stops.find(stops[stops.size - 1]) else never
  stops[..first_time_home + 1]
}

// The journey's stops, with the pickup point among them.
pub fn Visit.stops(self) -> List<Corner> {
  @journey.stops[..@leg + 1] + [@carried_along[0]] + @journey.stops[@leg + 1..]
}

// The time that the detour takes, rounded up.
pub fn Visit.extra_minutes(self) -> Int {
  spec speed = @journey.pace.meters_a_minute
  claim (result - 1) * speed < @detour <= result * speed

  @detour.ceil_div(@journey.pace.meters_a_minute)
}
