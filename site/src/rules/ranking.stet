// Which points are listed, and in what order.
import ./chance {
  Chance, best_chance, can_collect, is_no_worse, costs_the_same, a_day_is_judged_alone,
}
import ./parcel { Parcel }
import ./point { Point, has_room_for }
import ./trip { Journey }
import ./visit { is_plausible, visit_to, visits_to }

pub const shortlist_size = 3

// What to do if the parcel comes on day `delivery`.
pub data Pickup { key delivery: Int, chance: Chance }

// A point that works whichever day the parcel comes. She can't choose that day, so `detour` and
// `carry` are the longest that any of the pickups has.
pub data Offer { point: Point, pickups: List<Pickup>, detour: Int, carry: Int }

pub spec fn has_chance(point: Point, parcel: Parcel, delivery: Int, journeys: [Journey]) -> Bool {
  any visit in visits_to(point.corner, journeys) {
    any day: Int { can_collect(point, parcel, delivery, visit, day) }
  }
}

// The rule for being listed. With no delivery day there's nothing to judge a point by.
pub spec fn qualifies(point: Point, parcel: Parcel, journeys: [Journey]) -> Bool {
  has_room_for(point, parcel.size)
    and not parcel.delivery_days.is_empty()
    and every delivery in parcel.deliveries() { has_chance(point, parcel, delivery, journeys) }
}

// The pickup is a call at this point on one of the journeys, at which she can collect.
pub spec fn is_possible(pickup: Pickup, point: Point, parcel: Parcel, journeys: [Journey]) -> Bool {
  visit = pickup.chance.visit
  journeys.has(visit.journey)
    and 0 <= visit.leg < visit.journey.stops.size - 1
    and visit == visit_to(point.corner, visit.journey, visit.leg)
    and is_plausible(visit, point.corner)
    and can_collect(point, parcel, pickup.delivery, visit, pickup.chance.day)
}

// No other call on any of the journeys, on any day, would be better.
pub spec fn is_best(pickup: Pickup, point: Point, parcel: Parcel, journeys: [Journey]) -> Bool {
  every visit in visits_to(point.corner, journeys) {
    every day: Int {
      if can_collect(point, parcel, pickup.delivery, visit, day) {
        is_no_worse(pickup.chance, visit, day)
      }
    }
  }
}

// There's the best advice for each delivery day, and the figures are the worst of them.
pub spec fn is_right(offer: Offer, parcel: Parcel, journeys: [Journey]) -> Bool {
  offer.pickups.map(pickup => pickup.delivery) == parcel.deliveries()
    and offer.pickups.any(pickup => pickup.chance.visit.detour == offer.detour)
    and offer.pickups.any(pickup => pickup.chance.visit.carry == offer.carry)
    and every pickup in offer.pickups {
      is_possible(pickup, offer.point, parcel, journeys)
        and is_best(pickup, offer.point, parcel, journeys)
        and pickup.chance.visit.detour <= offer.detour
        and pickup.chance.visit.carry <= offer.carry
    }
}

pub fn offer_from(point: Point, parcel: Parcel, journeys: [Journey]) -> Offer? {
  // A point has an offer just when it qualifies. She's never sent to a closed door or an empty
  // shelf, or made to go further than she was told.
  claim (result is not none) == qualifies(point, parcel, journeys)
  claim if result is some(offer) { offer.point == point and is_right(offer, parcel, journeys) }

  // This is only a step for the proof of `late_days_never_help`.
  claim if result is some(offer) {
    every pickup in offer.pickups {
      best_chance(point, parcel, pickup.delivery, visits_to(point.corner, journeys))
        == pickup.chance
    }
  }

  if not point.takes(parcel.size) { return none }
  visits = visits_to(point.corner, journeys)
  var pickups = List<Pickup>()
  for delivery in parcel.deliveries() {
    // The proof is found without the invariant, but only by a long search.
    invariant every pickup in pickups {
      is_possible(pickup, point, parcel, journeys) and is_best(pickup, point, parcel, journeys)
    }

    pickups.push(Pickup { delivery, chance: try best_chance(point, parcel, delivery, visits) })
  }

  detour = try pickups.map(pickup => pickup.chance.visit.detour).max()
  carry = try pickups.map(pickup => pickup.chance.visit.carry).max()
  Offer { point, pickups, detour, carry }
}

// Allowing for a late parcel only adds days to those that a point is judged by.
pub proof fn late_days_never_help(point: Point, parcel: Parcel, journeys: [Journey]) {
  spec late = Parcel { ..parcel, may_be_late: true }
  claim if offer_from(point, late, journeys) is some(after) {
    offer_from(point, parcel, journeys) is some(before)
      and before.detour <= after.detour
      and before.carry <= after.carry
  }

  spec visits = visits_to(point.corner, journeys)
  prove every day in parcel.deliveries() { late.deliveries().has(day) }
  prove every day in parcel.deliveries() {
    costs_the_same(best_chance(point, parcel, day, visits), best_chance(point, late, day, visits))
  } by {
    a_day_is_judged_alone(point, parcel, day, visits)
  }

  if offer_from(point, late, journeys) is some(after) {
    prove every day in parcel.deliveries() {
      any pickup in after.pickups { pickup.delivery == day }
    }

    prove every day in parcel.deliveries() {
      best_chance(point, parcel, day, visits) is some(best)
        and best.visit.detour <= after.detour
        and best.visit.carry <= after.carry
    }

    prove qualifies(point, parcel, journeys)
    if offer_from(point, parcel, journeys) is some(before) {
      prove every pickup in before.pickups { parcel.deliveries().has(pickup.delivery) }
    }
  }
}

// Every point that qualifies, with the smallest detour first. Ties go to the shorter carry.
pub fn rank(points: [Point], parcel: Parcel, journeys: [Journey]) -> List<Offer> {
  claim is_permutation(result, points.filter_map(point => offer_from(point, parcel, journeys)))
  claim every offer in result {
    points.has(offer.point) and qualifies(offer.point, parcel, journeys)
  }

  claim every offer in result { offer_from(offer.point, parcel, journeys) == offer }
  claim every offer in result { is_right(offer, parcel, journeys) }
  claim every point in points {
    if qualifies(point, parcel, journeys) { result.any(offer => offer.point == point) }
  }

  claim every later in 0..result.size {
    every earlier in 0..later {
      (a, b) = (result[earlier], result[later])
      a.detour < b.detour or (a.detour == b.detour and a.carry <= b.carry)
    }
  }

  points
    .filter_map(point => offer_from(point, parcel, journeys))
    .sorted_by(offer => (offer.detour, offer.carry))
}
