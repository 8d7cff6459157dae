// Compares the ranking with a slow, plain model, which lives through four weeks a trip at a time.
// It shares only the town and its distances with the real code.
import ../town/corners { Corner }
import ../town/points { points }
import ../town/routes { distance }
import ./plan { Plan, example }
import ./point { Parcel, Point }
import ./ranking { rank }
import ./size { centimeters }
import ./trip { Trip }
import ./week { Weekday }

data Call { moment: Int, detour: Int, carry: Int }

fn meters(stops: [Corner]) -> Int {
  if stops.size < 2 { 0 } else { distance(stops[0], stops[1]) + meters(stops[1..]) }
}

fn falls_on(days: [Weekday], day: Int) -> Bool { days.has(Weekday.all[(day + 70) % 7]) }

fn calls_along(
  point: Corner,
  stops: [Corner],
  later: [Corner],
  home: Corner,
  start: Int,
  speed: Int,
) -> List<Call> {
  var calls = List<Call>()
  for place in 1..stops.size {
    var changed: List<Corner> = stops
    changed.insert(place, point)
    var carried = List<Corner>()
    for stop in changed[place..] + later + [home] {
      carried.push(stop)
      if stop == home { break }
    }

    moment = start + meters(changed[..place + 1]) / speed
    calls.push(Call { moment, detour: meters(changed) - meters(stops), carry: meters(carried) })
  }

  calls
}

fn calls_on(point: Corner, trip: Trip, home: Corner, day: Int) -> List<Call> {
  stops = trip.stops.map(stop => if stop is :at(corner) { corner } else { home })
  if meters(stops) == 0 or not falls_on(trip.days, day) { return [] }
  speed = if trip.pace == :walk { 80 } else { 250 }
  start = day * 1440 + trip.leaves
  returns = trip.returns else return calls_along(point, stops, [], home, start, speed)
  var back = day * 1440 + returns
  if back < start { back += 1440 }
  while (back - start) * speed < meters(stops) { back += 1 }
  calls_along(point, stops, stops.reversed(), home, start, speed)
    + calls_along(point, stops.reversed(), [], home, back, speed)
}

fn door_is_open(point: Point, moment: Int) -> Bool {
  for day in -8..22 {
    for opening in point.hours {
      time = moment - day * 1440
      if opening.opens <= time < opening.closes and falls_on(opening.days, day) { return true }
    }
  }

  false
}

fn has_room(point: Point, parcel: Parcel) -> Bool {
  :locker(compartments) = point.kind else return true
  box = [parcel.size.width, parcel.size.height, parcel.size.depth].sorted()
  compartments.any(each => {
    room = [each.space.width, each.space.height, each.space.depth].sorted()
    box[0] <= room[0] and box[1] <= room[1] and box[2] <= room[2]
  })
}

// The point's name, detour and carry, if it should be listed.
fn judge(point: Point, plan: Plan) -> (Text, Int, Int)? {
  if not has_room(point, plan.parcel) or plan.parcel.delivery_days.is_empty() { return none }
  var calls = List<Call>()
  for day in -7..21 {
    for trip in plan.trips { calls.append(calls_on(point.corner, trip, plan.home, day)) }
  }

  calls.retain(call => door_is_open(point, call.moment))
  if plan.parcel.carry_limit is some(limit) { calls.retain(call => call.carry <= limit) }
  var detour = 0, carry = 0
  for delivery in plan.parcel.delivery_days {
    midnight = Int(delivery) * 1440
    best = try calls
      .filter(call => point.ready_from <= call.moment - midnight < (point.hold_days + 1) * 1440)
      .min_by(call => (call.detour, call.carry))
    (detour, carry) = (max(detour, best.detour), max(carry, best.carry))
  }

  (point.name, detour, carry)
}

fn ranked(plan: Plan) -> List<(Text, Int, Int)> {
  rank(points, plan.parcel, plan.journeys())
    .map(offer => (offer.point.name, offer.detour, offer.carry))
}

fn modeled(plan: Plan) -> List<(Text, Int, Int)> {
  points.filter_map(point => judge(point, plan)).sorted_by(row => (row.1, row.2))
}

type Length = Int where 1 <= it <= 70
type Hundreds = Int where 0 <= it <= 30
type ShortTrip = Trip where it.stops.size <= 5

test "the ranking agrees with the model" (
  home: Corner,
  first: ShortTrip,
  second: ShortTrip,
  sides: (Length, Length, Length),
  delivery_days: List<Weekday>,
  limit: Hundreds?,
) {
  size = centimeters(sides.0, sides.1, sides.2)
  parcel = Parcel { size, delivery_days, carry_limit: limit.map(hundreds => hundreds * 100) }
  plan = Plan { home, trips: [first, second], parcel }
  expect ranked(plan) == modeled(plan)
}

test "the example week agrees with the model, wherever home is" {
  for home in Corner.all {
    for day in Weekday.all {
      plan = Plan { ..example, home, parcel: Parcel { ..example.parcel, delivery_days: [day] } }
      expect ranked(plan) == modeled(plan)
    }
  }
}
