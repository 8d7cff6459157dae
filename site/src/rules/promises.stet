// What the page promises about the list and the reasons, for any plan and any points. The other
// files here have the rules that these claims rest on, so this is the one to read first.
import ../town/routes { distance }
import ./chance { can_collect, is_in_time }
import ./days_off { really_makes }
import ./journeys { in_every_week, is_her_journey, journeys_of, keeps_days_off, usual_journeys_of }
import ./obstacle { Obstacle, finds_open, obstacle_at }
import ./parcel { Parcel }
import ./plan { Plan }
import ./point { Point }
import ./ranking { Offer, is_possible, late_days_never_help, offer_from, rank }
import ./trip { Journey }
import ./visit { Visit }
import ./week { minutes_a_day, weekday_of }

// The ranking that the page shows.
pub fn offers_for(plan: Plan, points: [Point]) -> List<Offer> {
  claim result == rank(points, plan.parcel, journeys_of(plan))

  // She's only sent on a trip of her own. The carry is the one for the day on which she makes it,
  // runs from that point's door to her home, and is within her limit.
  claim every offer in result {
    every pickup in offer.pickups {
      visit = pickup.chance.visit
      is_her_journey(plan, visit.journey)
        and visit.journey.is_made_on(pickup.chance.day)
        and visit.carried_along.first() == offer.point.corner
        and visit.carried_along.last() == plan.home
        and visit.carry <= (plan.parcel.carry_limit else visit.carry)
    }
  }

  // She's never sent on a trip that's off, or after the date that she needs it by.
  claim every offer in result {
    every pickup in offer.pickups {
      is_in_time(plan.parcel, pickup.chance.moment()) and any trip in plan.trips {
        trip.id == pickup.chance.visit.journey.trip_id
          and really_makes(plan, trip, pickup.chance.day)
      }
    }
  }

  // She's never sent for a parcel that can't be there yet.
  claim every offer in result {
    every pickup in offer.pickups {
      van_has_been(offer.point, pickup.delivery, pickup.chance.moment())
    }
  }

  // A point never looks nearer than it is, and never breaks her limit on carrying.
  claim every offer in result {
    offer.detour >= 0
      and distance(offer.point.corner, plan.home) <= offer.carry
      and offer.carry <= (plan.parcel.carry_limit else offer.carry)
  }

  journeys = journeys_of(plan)
  offers = rank(points, plan.parcel, journeys)
  prove every journey in journeys { journey.home == plan.home }
  prove every offer in offers {
    every pickup in offer.pickups { is_possible(pickup, offer.point, plan.parcel, journeys) }
  }

  prove every journey in journeys {
    every day: Int {
      if journey.is_made_on(day) {
        any trip in plan.trips { trip.id == journey.trip_id and really_makes(plan, trip, day) }
      }
    }
  } by {
    keeps_days_off(plan, journey, day)
  }

  prove every offer in offers {
    every pickup in offer.pickups {
      van_has_been(offer.point, pickup.delivery, pickup.chance.moment())
    }
  } by {
    waits_for_the_van(
      offer.point, plan.parcel, pickup.delivery, pickup.chance.visit, pickup.chance.day,
    )
  }

  offers
}

// By `moment`, the van has been on a day that the point opens, and no earlier than the delivery
// day.
spec fn van_has_been(point: Point, delivery: Int, moment: Int) -> Bool {
  any day: Int {
    delivery <= day
      and day * minutes_a_day + point.ready_from <= moment
      and any opening in point.hours { opening.days.has(weekday_of(day)) }
  }
}

proof fn waits_for_the_van(point: Point, parcel: Parcel, delivery: Int, visit: Visit, day: Int) {
  require parcel.deliveries().has(delivery), can_collect(point, parcel, delivery, visit, day)
  claim van_has_been(point, delivery, day * minutes_a_day + visit.arrives)

  spec arrival = point.arrival(delivery)
  prove any opening in point.hours { opening.days.has(weekday_of(arrival)) }
}

// Ticking "It may be a day late" never adds a point to the list, or makes its figures smaller.
pub proof fn ticking_never_helps(plan: Plan, points: [Point]) {
  spec ticked = Plan { ..plan, parcel: Parcel { ..plan.parcel, may_be_late: true } }
  claim every after in offers_for(ticked, points) {
    any before in offers_for(plan, points) {
      before.point == after.point and before.detour <= after.detour and before.carry <= after.carry
    }
  }

  spec journeys = journeys_of(plan)
  prove every point in points {
    if offer_from(point, ticked.parcel, journeys) is some(after) {
      offer_from(point, plan.parcel, journeys) is some(before)
        and before.detour <= after.detour
        and before.carry <= after.carry
    }
  } by {
    late_days_never_help(point, plan.parcel, journeys)
  }

  prove every after in rank(points, ticked.parcel, journeys) {
    any before in rank(points, plan.parcel, journeys) { before.point == after.point }
  }
}

// A point either has a place in the list, counted from 1, or a reason why it hasn't.
pub type Standing = listed(place: Int, offer: Offer) | ruled_out(Obstacle)

// It's given the ranking and her journeys, which are too slow to work out again for each point.
pub fn standing_of(plan: Plan, point: Point, offers: [Offer], journeys: [Journey]) -> Standing {
  claim (result is :listed(_, _)) == any offer in offers { offer.point == point }
  claim if result is :listed(place, offer) {
    offer.point == point and offers.get(place - 1) == offer
  }

  claim if result is :ruled_out(reason) { obstacle_for(plan, point, journeys) == reason }

  if offers.find_where(offer => offer.point == point) is some(at) {
    return :listed(at + 1, offers[at])
  }

  :ruled_out(
    obstacle_for(plan, point, journeys) else panic("a point that isn't listed has a reason")
  )
}

// Why a point isn't listed.
pub fn obstacle_for(plan: Plan, point: Point, journeys: [Journey]) -> Obstacle? {
  claim result == obstacle_at(point, plan.parcel, journeys, usual_journeys_of(plan))

  // "Closed whenever you'd get there" is true of her own trips, whatever her days off.
  claim if result is some(:always_closed) { not usually_finds_open(plan, point) }

  // Nor is the carry or the holding blamed for a door that she'd never find open.
  claim if result is some(:too_far_to_carry | :sent_back(_)) { usually_finds_open(plan, point) }

  prove every own: Journey {
    finds_open(own, point) == finds_open(in_every_week(own), point)
  }

  obstacle_at(point, plan.parcel, journeys, usual_journeys_of(plan))
}

// One of her trips would find the door open, out or back, in a week when it isn't off.
spec fn usually_finds_open(plan: Plan, point: Point) -> Bool {
  any trip in plan.trips {
    any journey in trip.journeys(plan.home) { finds_open(journey, point) }
  }
}
