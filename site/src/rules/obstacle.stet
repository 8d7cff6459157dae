// Why a point isn't listed. This only explains what ranking.stet has decided.
import ./chance { best_chance }
import ./hours { is_open, is_open_at }
import ./parcel { Parcel }
import ./point { Point, has_room_for }
import ./ranking { has_chance, offer_from, qualifies }
import ./trip { Journey }
import ./visit { Visit, minute_at_door, visits_to }
import ./week { Weekday, minutes_a_day, weekday_of }

pub type Obstacle =
  | no_trips
  | no_delivery_day
  | too_big
  // It's closed at every moment that a trip of her usual week would bring her there.
  | always_closed
  // It would be listed, but for her limit on carrying.
  | too_far_to_carry
  // If the parcel came on one of these days, it would be sent back before she could get it. For at
  // least one of them, that's so however far she'd carry it.
  | sent_back(List<Int>)
  // It would be listed, but for the date that she needs it by, which she'd miss if the parcel came
  // on one of these days. The others are all judged as if she'd given no such date.
  | too_late(List<Int>)

// A call somewhere along the journey, on one of its weekdays, would find the door open.
pub spec fn finds_open(journey: Journey, point: Point) -> Bool {
  any leg in 0..journey.stops.size - 1 {
    is_ever_open(point, journey.days, minute_at_door(point.corner, journey, leg))
  }
}

spec fn is_ever_open(point: Point, days: [Weekday], arrives: Int) -> Bool {
  any day: Int {
    days.has(weekday_of(day)) and is_open_at(point.hours, day * minutes_a_day + arrives)
  }
}

// `journeys` are those that she really makes, and `usual` those of a week with no days off.
pub fn obstacle_at(
  point: Point,
  parcel: Parcel,
  journeys: [Journey],
  usual: [Journey],
) -> Obstacle? {
  claim (result is none) == (offer_from(point, parcel, journeys) is not none)

  // The reason that's given is true.
  spec whenever = Parcel { ..parcel, needed_by: none }
  spec unbounded = Parcel { ..whenever, carry_limit: none }
  claim if result is some(:no_trips) { usual.is_empty() }
  claim if result is some(:no_delivery_day) { parcel.delivery_days.is_empty() }
  claim if result is some(:too_big) { not has_room_for(point, parcel.size) }
  claim if result is some(:always_closed) {
    every journey in usual { not finds_open(journey, point) }
  }

  claim if result is some(:too_far_to_carry | :sent_back(_)) {
    any journey in usual { finds_open(journey, point) }
  }

  claim if result is some(:too_far_to_carry) {
    qualifies(point, unbounded, journeys) and not qualifies(point, whenever, journeys)
  }

  claim if result is some(:sent_back(days)) {
    days.all(day => parcel.deliveries().has(day))
      and any day in days { not has_chance(point, unbounded, day, journeys) }
  }

  // She's never warned off a day on which she could have collected it.
  claim if result is some(:sent_back(days)) {
    every day in days { not has_chance(point, whenever, day, journeys) }
  }

  // Nor is she left to trust a day on which she couldn't.
  claim if result is some(:sent_back(days)) {
    every day in parcel.deliveries() { days.has(day) or has_chance(point, whenever, day, journeys) }
  }

  // Her date is blamed just when nothing else rules the point out, and for just the days it fails.
  claim (result is some(:too_late(_)))
    == (qualifies(point, whenever, journeys) and not qualifies(point, parcel, journeys))
  claim if result is some(:too_late(days)) {
    every day: Int {
      days.has(day)
        == (parcel.deliveries().has(day) and not has_chance(point, parcel, day, journeys))
    }
  }

  if offer_from(point, parcel, journeys) is not none { return none }
  unhurried = Parcel { ..parcel, needed_by: none }
  if parcel.needed_by is not none and offer_from(point, unhurried, journeys) is not none {
    return :too_late(days_missed(point, parcel, journeys))
  }

  if usual.is_empty() { return :no_trips }
  if parcel.delivery_days.is_empty() { return :no_delivery_day }
  if not point.takes(parcel.size) { return :too_big }
  if not opens_for_any(point, usual) { return :always_closed }
  unlimited = Parcel { ..unhurried, carry_limit: none }
  if offer_from(point, unlimited, journeys) is not none { return :too_far_to_carry }
  prove any day in unlimited.deliveries() { not has_chance(point, unlimited, day, journeys) }
  prove every day: Int {
    if has_chance(point, unhurried, day, journeys) { has_chance(point, unlimited, day, journeys) }
  }

  :sent_back(days_missed(point, unhurried, journeys))
}

fn days_missed(point: Point, parcel: Parcel, journeys: [Journey]) -> List<Int> {
  claim every day: Int {
    result.has(day)
      == (parcel.deliveries().has(day) and not has_chance(point, parcel, day, journeys))
  }

  visits = visits_to(point.corner, journeys)
  parcel.deliveries().filter(day => best_chance(point, parcel, day, visits) is none)
}

fn opens_for_any(point: Point, journeys: [Journey]) -> Bool {
  claim result == any journey in journeys { finds_open(journey, point) }

  visits_to(point.corner, journeys).any(visit => opens_for(point, visit))
}

fn opens_for(point: Point, visit: Visit) -> Bool {
  claim result == is_ever_open(point, visit.journey.days, visit.arrives)

  visit.journey.days.any(day => is_open(point.hours, Int(day) * minutes_a_day + visit.arrives))
}
