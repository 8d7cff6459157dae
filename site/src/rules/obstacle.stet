// Why a point isn't listed. This only explains what ranking.stet has decided.
import ./chance { Chance, best_chance }
import ./hours { is_open }
import ./point { Parcel, Point }
import ./ranking { offer_from }
import ./trip { Journey }
import ./visit { Visit, visits_to }
import ./week { Weekday }

pub type Obstacle =
  | no_trips
  | no_delivery_day
  | too_big
  // It's closed at every moment that a trip would bring her there.
  | always_closed
  // It would be listed, but for her limit on carrying.
  | too_far_to_carry
  // If the parcel came on one of these days, it would be sent back before she could get it.
  | sent_back(List<Weekday>)

pub fn obstacle_at(point: Point, parcel: Parcel, journeys: [Journey]) -> Obstacle? {
  claim (result is none) == (offer_from(point, parcel, journeys) is not none)

  if offer_from(point, parcel, journeys) is not none { return none }
  if journeys.is_empty() { return :no_trips }
  if parcel.delivery_days.is_empty() { return :no_delivery_day }
  if not point.takes(parcel.size) { return :too_big }
  visits = visits_to(point.corner, journeys)
  if not weekly_calls(visits).any(call => is_open(point.hours, call.moment())) {
    return :always_closed
  }

  unlimited = Parcel { ..parcel, carry_limit: none }
  missed = parcel.delivery_days.filter(day => best_chance(point, unlimited, day, visits) is none)
  if missed.is_empty() { :too_far_to_carry } else { :sent_back(missed) }
}

// Each visit on each day of one week that it could be made, whether or not the door is open.
pub fn weekly_calls(visits: [Visit]) -> List<Chance> {
  visits.flat_map(visit => visit.journey.days.map(day => Chance { visit, day: Int(day) }))
}
