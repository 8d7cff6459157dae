// All that she has told the page, which is what's saved.
import json { Json }
import ../town/corners { Corner }
import ../town/routes { distance }
import ./calendar { Date, DaysOff, day_for, is_off }
import ./chance { can_collect, is_in_time }
import ./obstacle { Obstacle, finds_open, obstacle_at }
import ./onward { followed_by_date, followed_home, is_followed, is_followed_by_date, last_journeys }
import ./parcel { Parcel, latest_delivery }
import ./point { Point, longest_hold, longest_shut }
import ./ranking { Offer, is_possible, late_days_never_help, offer_from, rank }
import ./trip { Journey, Trip, comes_home, is_counted }
import ./visit { Visit, visit_to }
import ./week { minutes_a_day, weekday_of }

part edits

// `days_off` are those for all trips.
pub data Plan { home: Corner, trips: List<Trip>, parcel: Parcel, days_off: List<DaysOff> = [] }
pub Plan is Json

pub fn Plan.has_days_off(self) -> Bool {
  not @days_off.is_empty() or @trips.any(trip => not trip.days_off.is_empty())
}

// Without an earliest date, there's no telling which days they are.
pub fn Plan.counts_days_off(self) -> Bool { @parcel.earliest is not none and @has_days_off() }

// Her trips, each with all the days off that count for it.
fn Plan.trips_as_made(self) -> List<Trip> {
  claim result.size == @trips.size
  claim every i, trip in result { trip == Trip { ..@trips[i], days_off: trip.days_off } }
  claim every i, trip in result {
    every day: Int {
      really_makes(self, @trips[i], day)
        == (trip.days.has(weekday_of(day)) and not is_off(trip.days_off, day))
    }
  }

  @trips.map(trip => {
    Trip { ..trip, days_off: if @parcel.earliest is none { [] } else { trip.days_off + @days_off } }
  })
}

// A counted trip would have set out on that day, but for her days off.
pub fn Plan.skips_a_trip(self, day: Int) -> Bool {
  claim result == any trip in @trips {
    is_counted(trip, @home) and trip.days.has(weekday_of(day)) and not really_makes(self, trip, day)
  }

  @parcel.earliest is not none and @trips.any(trip => {
    trip.days.has(weekday_of(day))
      and (is_off(trip.days_off, day) or is_off(@days_off, day))
      and trip.is_complete(@home)
  })
}

// The trip is on that weekday, and no days off that count, its own or all trips', include the day.
spec fn really_makes(plan: Plan, trip: Trip, day: Int) -> Bool {
  trip.days.has(weekday_of(day))
    and (plan.parcel.earliest is none
      or not (includes(trip.days_off, day) or includes(plan.days_off, day)))
}

spec fn includes(days_off: [DaysOff], day: Int) -> Bool {
  any off in days_off { day_for(off.first) <= day and day <= day_for(off.last) }
}

// The journeys of her usual week, each by itself.
pub fn Plan.usual_journeys(self) -> List<Journey> {
  claim result.is_empty() == every trip in @trips { not is_counted(trip, @home) }
  claim every journey in result {
    any trip in @trips {
      any own in trip.journeys(@home) { journey == in_every_week(own) }
    }
  }

  claim every trip in @trips {
    every own in trip.journeys(@home) { result.has(in_every_week(own)) }
  }

  @trips.flat_map(trip => Trip { ..trip, days_off: [] }.journeys(@home))
}

spec fn in_every_week(journey: Journey) -> Journey { Journey { ..journey, dates: :all_but([]) } }

// It's the way out or the way back of one of her trips, with the stops that the box goes on to.
pub spec fn is_her_journey(plan: Plan, journey: Journey) -> Bool {
  any trip in plan.trips_as_made() {
    any alone in trip.journeys(plan.home) { stands_for(plan, journey, alone, trip) }
  }
}

spec fn stands_for(plan: Plan, journey: Journey, alone: Journey, trip: Trip) -> Bool {
  lasts = last_journeys(plan.trips_as_made(), plan.home)
  if plan.counts_days_off() {
    is_followed_by_date(journey, alone, trip, lasts)
  } else {
    is_followed(journey, alone, trip, lasts)
  }
}

// None of her journeys is made on a day that's off for it.
proof fn keeps_days_off(plan: Plan, journey: Journey, day: Int) {
  require is_her_journey(plan, journey), journey.is_made_on(day)
  claim any trip in plan.trips { trip.id == journey.trip_id and really_makes(plan, trip, day) }

  prove any trip in plan.trips_as_made() {
    trip.id == journey.trip_id and trip.days.has(weekday_of(day)) and not is_off(trip.days_off, day)
  }
}

spec fn is_in_reach(journey: Journey, parcel: Parcel, day: Int) -> Bool {
  parcel.first_day() - journey.longest_lag()
    <= day
    <= parcel.first_day() + latest_delivery + longest_shut + longest_hold
}

// With days off, only the days that are in reach are searched. That loses her no chance.
pub proof fn other_days_are_of_no_use(
  point: Point,
  parcel: Parcel,
  delivery: Int,
  journey: Journey,
  leg: Int,
  day: Int,
) {
  require 0 <= leg < journey.stops.size - 1, journey.leaves >= 0, parcel.deliveries().has(delivery)
  claim if can_collect(point, parcel, delivery, visit_to(point.corner, journey, leg), day) {
    is_in_reach(journey, parcel, day)
  }
}

// The journeys that she really makes.
pub fn Plan.journeys(self) -> List<Journey> {
  claim every journey in result { is_her_journey(self, journey) }

  // None is left out, on any of its days.
  claim if not @counts_days_off() {
    every trip in @trips_as_made() {
      every alone in trip.journeys(@home) {
        every day in trip.days {
          any journey in result {
            stands_for(self, journey, alone, trip) and journey.days.has(day)
          }
        }
      }
    }
  }

  // With days off, none is left out on any date that it's made and could be of use.
  claim if @counts_days_off() {
    every trip in @trips_as_made() {
      every alone in trip.journeys(@home) {
        every day: Int {
          if alone.is_made_on(day) and is_in_reach(alone, @parcel, day) {
            any journey in result {
              stands_for(self, journey, alone, trip) and journey.is_made_on(day)
            }
          }
        }
      }
    }
  }

  // If every trip brings her home, none has any bearing on another.
  claim if not @counts_days_off() and every trip in @trips { comes_home(trip, @home) } {
    result == @trips_as_made().flat_map(trip => trip.journeys(@home))
  }

  if @counts_days_off() {
    dated_journeys(@trips_as_made(), @home, @parcel)
  } else {
    weekly_journeys(@trips_as_made(), @home)
  }
}

fn weekly_journeys(trips: [Trip], home: Corner) -> List<Journey> {
  claim every journey in result {
    any trip in trips {
      any alone in trip.journeys(home) {
        is_followed(journey, alone, trip, last_journeys(trips, home))
      }
    }
  }

  claim every trip in trips {
    every alone in trip.journeys(home) {
      every day in trip.days {
        any journey in result {
          is_followed(journey, alone, trip, last_journeys(trips, home)) and journey.days.has(day)
        }
      }
    }
  }

  claim if every trip in trips { comes_home(trip, home) } {
    result == trips.flat_map(trip => trip.journeys(home))
  }

  lasts = last_journeys(trips, home)
  trips.flat_map(trip => followed_home(trip, home, lasts))
}

fn dated_journeys(trips: [Trip], home: Corner, parcel: Parcel) -> List<Journey> {
  claim every journey in result {
    any trip in trips {
      any alone in trip.journeys(home) {
        is_followed_by_date(journey, alone, trip, last_journeys(trips, home))
      }
    }
  }

  claim every trip in trips {
    every alone in trip.journeys(home) {
      every day: Int {
        if alone.is_made_on(day) and is_in_reach(alone, parcel, day) {
          any journey in result {
            is_followed_by_date(journey, alone, trip, last_journeys(trips, home))
              and journey.is_made_on(day)
          }
        }
      }
    }
  }

  lasts = last_journeys(trips, home)
  from = parcel.first_day()
  to = from + latest_delivery + longest_shut + longest_hold
  trips.flat_map(trip => followed_by_date(trip, home, lasts, from, to))
}

// With no days off, chance.stet's rule for a date alone applies, since her journeys are the same.
pub proof fn a_date_alone_keeps_her_journeys(plan: Plan, date: Date) {
  require not plan.has_days_off()

  spec dated = Plan { ..plan, parcel: Parcel { ..plan.parcel, earliest: date } }
  claim dated.journeys() == plan.journeys()
  claim every journey in plan.journeys() { journey.dates == :all_but([]) }
}

// By `moment`, the van has been on a day that the point opens, and no earlier than the delivery
// day.
spec fn van_has_been(point: Point, delivery: Int, moment: Int) -> Bool {
  any day: Int {
    delivery <= day
      and day * minutes_a_day + point.ready_from <= moment
      and any opening in point.hours { opening.days.has(weekday_of(day)) }
  }
}

proof fn waits_for_the_van(point: Point, parcel: Parcel, delivery: Int, visit: Visit, day: Int) {
  require parcel.deliveries().has(delivery), can_collect(point, parcel, delivery, visit, day)
  claim van_has_been(point, delivery, day * minutes_a_day + visit.arrives)

  spec arrival = point.arrival(delivery)
  prove any opening in point.hours { opening.days.has(weekday_of(arrival)) }
}

// The ranking that the page shows.
pub fn Plan.offers(self, points: [Point]) -> List<Offer> {
  claim result == rank(points, @parcel, @journeys())

  // She's only sent on a trip of her own. The carry is the one for the day on which she makes it,
  // runs from that point's door to her home, and is within her limit.
  claim every offer in result {
    every pickup in offer.pickups {
      visit = pickup.chance.visit
      is_her_journey(self, visit.journey)
        and visit.journey.is_made_on(pickup.chance.day)
        and visit.carried_along.first() == offer.point.corner
        and visit.carried_along.last() == @home
        and visit.carry <= (@parcel.carry_limit else visit.carry)
    }
  }

  // She's never sent on a trip that's off, or after the date that she needs it by.
  claim every offer in result {
    every pickup in offer.pickups {
      is_in_time(@parcel, pickup.chance.moment()) and any trip in @trips {
        trip.id == pickup.chance.visit.journey.trip_id
          and really_makes(self, trip, pickup.chance.day)
      }
    }
  }

  // She's never sent for a parcel that can't be there yet.
  claim every offer in result {
    every pickup in offer.pickups {
      van_has_been(offer.point, pickup.delivery, pickup.chance.moment())
    }
  }

  // A point never looks nearer than it is, and never breaks her limit on carrying.
  claim every offer in result {
    offer.detour >= 0
      and distance(offer.point.corner, @home) <= offer.carry
      and offer.carry <= (@parcel.carry_limit else offer.carry)
  }

  journeys = @journeys()
  offers = rank(points, @parcel, journeys)
  prove every journey in journeys { journey.home == @home }
  prove every offer in offers {
    every pickup in offer.pickups { is_possible(pickup, offer.point, @parcel, journeys) }
  }

  prove every journey in journeys {
    every day: Int {
      if journey.is_made_on(day) {
        any trip in @trips { trip.id == journey.trip_id and really_makes(self, trip, day) }
      }
    }
  } by {
    keeps_days_off(self, journey, day)
  }

  prove every offer in offers {
    every pickup in offer.pickups {
      van_has_been(offer.point, pickup.delivery, pickup.chance.moment())
    }
  } by {
    waits_for_the_van(offer.point, @parcel, pickup.delivery, pickup.chance.visit, pickup.chance.day)
  }

  offers
}

// Ticking "It may be a day late" never adds a point to the list, or makes its figures smaller.
pub proof fn ticking_never_helps(plan: Plan, points: [Point]) {
  spec ticked = Plan { ..plan, parcel: Parcel { ..plan.parcel, may_be_late: true } }
  claim every after in ticked.offers(points) {
    any before in plan.offers(points) {
      before.point == after.point and before.detour <= after.detour and before.carry <= after.carry
    }
  }

  spec journeys = plan.journeys()
  prove every point in points {
    if offer_from(point, ticked.parcel, journeys) is some(after) {
      offer_from(point, plan.parcel, journeys) is some(before)
        and before.detour <= after.detour
        and before.carry <= after.carry
    }
  } by {
    late_days_never_help(point, plan.parcel, journeys)
  }

  prove every after in rank(points, ticked.parcel, journeys) {
    any before in rank(points, plan.parcel, journeys) { before.point == after.point }
  }
}

// One of her trips would find the door open, out or back, in a week when it isn't off.
spec fn usually_finds_open(plan: Plan, point: Point) -> Bool {
  any trip in plan.trips {
    any journey in trip.journeys(plan.home) { finds_open(journey, point) }
  }
}

// The reason that the page shows. It's given her journeys, which are too slow to work out again for
// each point.
pub fn Plan.obstacle(self, point: Point, journeys: [Journey]) -> Obstacle? {
  claim result == obstacle_at(point, @parcel, journeys, @usual_journeys())

  // "Closed whenever you'd get there" is true of her own trips, whatever her days off.
  claim if result is some(:always_closed) { not usually_finds_open(self, point) }

  // Nor is the carry or the holding blamed for a door that she'd never find open.
  claim if result is some(:too_far_to_carry | :sent_back(_)) { usually_finds_open(self, point) }

  prove every own: Journey {
    finds_open(own, point) == finds_open(in_every_week(own), point)
  }

  obstacle_at(point, @parcel, journeys, @usual_journeys())
}

// Advice names its trip by the id, so no two trips may share one.
pub fn Plan.has_distinct_ids(self) -> Bool {
  every later in 0..@trips.size {
    every earlier in 0..later { @trips[earlier].id != @trips[later].id }
  }
}
