// A slow, plain model of the rules, which lives through about six weeks a trip at a time. Its day 0
// is the Monday of the week of the earliest date. It shares only types, the town and the numbering
// of dates with the real code. agreement.tests and readback.tests compare the two.
import time
import ../town/corners { Corner }
import ../town/points { points }
import ../town/routes { distance }
import ./calendar { day_for }
import ./obstacle { Obstacle }
import ./parcel { Parcel }
import ./plan { Plan }
import ./point { Point }
import ./trip { Trip }
import ./week { Weekday }

// One direction of a trip, on one day. `later` is where the box goes once it's over.
data Outing { trip: Trip, is_way_back: Bool, start: Int, stops: List<Corner>, later: List<Corner> }

// `to_door` is the stops that she makes on her way to the point, and `carried` those with the box.
pub data Call {
  trip_id: Int,
  is_way_back: Bool,
  moment: Int,
  to_door: List<Corner>,
  carried: List<Corner>,
  detour: Int,
  carry: Int,
  assumed_from: Corner?,
}

// A point that should be listed, with the call to make for each delivery day.
pub data Listing { name: Text, detour: Int, carry: Int, advice: List<Call> }

fn meters(stops: [Corner]) -> Int {
  if stops.size < 2 { 0 } else { distance(stops[0], stops[1]) + meters(stops[1..]) }
}

fn falls_on(days: [Weekday], day: Int) -> Bool { days.has(Weekday.all[(day + 70) % 7]) }

// Without an earliest date, days have no dates.
pub fn modeled_date(parcel: Parcel, day: Int) -> time.Date? {
  (try parcel.earliest).monday().plus_days(day)
}

// The first such weekday that isn't before the earliest date.
fn day_due(parcel: Parcel, weekday: Weekday) -> Int {
  day = Int(weekday)
  is_too_soon =
    modeled_date(parcel, day) is some(its) and parcel.earliest is some(first) and its < first
  if is_too_soon { day + 7 } else { day }
}

pub fn days_due(parcel: Parcel) -> List<Int> {
  parcel.delivery_days.map(weekday => day_due(parcel, weekday))
}

pub fn modeled_deliveries(parcel: Parcel) -> List<Int> {
  var days = Set.of(days_due(parcel))
  if parcel.may_be_late {
    for due in days_due(parcel) {
      var late = due + 1
      if falls_on([:sunday], late) { late += 1 }
      days.add(if parcel.earliest is none and late == 7 { 0 } else { late })
    }
  }

  days.map(day => day).sorted()
}

// The number that the real code has for the model's day 0.
pub fn real_monday(parcel: Parcel) -> Int { modeled_date(parcel, 0).map(day_for) else 0 }

pub fn speed_of(trip: Trip) -> Int {
  if trip.pace == :walk { 80 } else { 250 }
}

fn outings_on(trip: Trip, home: Corner, day: Int) -> List<Outing> {
  stops = trip.stops.map(stop => if stop is :at(corner) { corner } else { home })
  if meters(stops) == 0 or not falls_on(trip.days, day) { return [] }
  out = Outing { trip, is_way_back: false, start: day * 1440 + trip.leaves, stops, later: [] }
  returns = trip.returns else return [out]
  var back = day * 1440 + returns
  if back < out.start { back += 1440 }
  while (back - out.start) * speed_of(trip) < meters(stops) { back += 1 }
  [
    Outing { ..out, later: stops.reversed() },
    Outing { ..out, is_way_back: true, start: back, stops: stops.reversed() },
  ]
}

pub fn is_off_on(plan: Plan, trip: Trip, day: Int) -> Bool {
  today = modeled_date(plan.parcel, day) else return false
  (plan.days_off + trip.days_off).any(off => off.first <= today and today <= off.last)
}

// A trip is made in full or not at all, by the date on which she leaves.
fn made_on(plan: Plan, trip: Trip, day: Int) -> List<Outing> {
  if is_off_on(plan, trip, day) { [] } else { outings_on(trip, plan.home, day) }
}

pub fn without_days_off(plan: Plan) -> Plan {
  Plan { ..plan, days_off: [], trips: plan.trips.map(trip => Trip { ..trip, days_off: [] }) }
}

// When she sets out on each direction of the trip. There are none if it isn't counted.
pub fn modeled_starts(trip: Trip, home: Corner) -> List<Int> {
  outings_on(trip, home, Int(trip.days.first() else return [])).map(outing => outing.start)
}

// Every one-way trip and way back that ends at another corner, in the order that they set out. The
// sort keeps those of one minute in the order of her list.
fn timetable(plan: Plan) -> List<Outing> {
  var outings = List<Outing>()
  for trip in plan.trips {
    for day in -14..37 { outings.append(made_on(plan, trip, day)) }
  }

  outings
    .filter(outing => outing.trip.returns is none or outing.is_way_back)
    .filter(outing => outing.stops.first() != outing.stops.last())
    .sorted_by(outing => outing.start)
}

// The box stays where `made` ends, and goes with whatever sets out from there within 24 hours.
fn moves_after(made: [Outing], coming: [Outing]) -> List<Corner> {
  last = made.last() else return []
  var set_out = last.start, here = last.stops.last(), stops = List<Corner>()
  for outing in coming {
    if outing.start - made[0].start >= 24 * 60 { break }
    if outing.start <= set_out or outing.stops[0] != here { continue }
    (set_out, here) = (outing.start, outing.stops.last())
    stops.extend(outing.stops[1..])
  }

  stops
}

fn calls_along(point: Corner, outing: Outing, home: Corner) -> List<Call> {
  var calls = List<Call>()
  for place in 1..outing.stops.size {
    var route = copy outing.stops
    route.insert(place, point)
    var carried = List<Corner>(), assumed_from: Corner? = none
    for stop in route[place..] + outing.later {
      carried.push(stop)
      if stop == home { break }
    }

    if carried.last() != home {
      assumed_from = carried.last()
      carried.push(home)
    }

    calls.push(Call {
      trip_id: outing.trip.id,
      is_way_back: outing.is_way_back,
      moment: outing.start + meters(route[..place + 1]) / speed_of(outing.trip),
      to_door: route[..place + 1],
      carried,
      detour: meters(route) - meters(outing.stops),
      carry: meters(carried),
      assumed_from,
    })
  }

  calls
}

// Calls are in the order of her trips, with each one's ways out before its ways back.
pub fn calls_at(point: Point, plan: Plan) -> List<Call> {
  coming = timetable(plan)
  var calls = List<Call>()
  for trip in plan.trips {
    var outings = List<Outing>()
    for day in -7..36 {
      made = made_on(plan, trip, day)
      for outing in made {
        outings.push(Outing { ..outing, later: outing.later + moves_after(made, coming) })
      }
    }

    for outing in outings.sorted_by(each => each.is_way_back) {
      calls.append(calls_along(point.corner, outing, plan.home))
    }
  }

  calls
}

fn door_is_open(point: Point, moment: Int) -> Bool {
  for day in -8..37 {
    for opening in point.hours {
      time = moment - day * 1440
      if opening.opens <= time < opening.closes and falls_on(opening.days, day) { return true }
    }
  }

  false
}

fn has_room(point: Point, parcel: Parcel) -> Bool {
  :locker(compartments) = point.kind else return true
  box = [parcel.size.width, parcel.size.height, parcel.size.depth].sorted()
  compartments.any(each => {
    room = [each.space.width, each.space.height, each.space.depth].sorted()
    box[0] <= room[0] and box[1] <= room[1] and box[2] <= room[2]
  })
}

fn is_past_her_date(parcel: Parcel, call: Call) -> Bool {
  at_the_door = modeled_date(parcel, call.moment / 1440) else return false
  parcel.needed_by is some(needed) and at_the_door > needed
}

// The van tries each day until it finds one on which the point opens.
pub fn modeled_arrival(point: Point, delivery: Int) -> Int {
  opens = point.hours.any(opening => falls_on(opening.days, delivery))
  if opens { delivery } else { modeled_arrival(point, delivery + 1) }
}

// Those of `calls` at which she could take away a parcel that came on `delivery`.
fn collecting(calls: [Call], point: Point, parcel: Parcel, delivery: Int) -> List<Call> {
  midnight = modeled_arrival(point, delivery) * 1440
  calls.filter(call => {
    point.ready_from <= call.moment - midnight < (point.hold_days + 1) * 1440
      and door_is_open(point, call.moment)
      and not is_past_her_date(parcel, call)
      and (parcel.carry_limit is not some(most) or call.carry <= most)
  })
}

// Her chances to collect a parcel that came on `delivery`, from the best to the worst.
pub fn modeled_chances(point: Point, plan: Plan, delivery: Int) -> List<Call> {
  collecting(calls_at(point, plan), point, plan.parcel, delivery)
    .sorted_by(call => (call.detour, call.carry, call.moment))
}

pub fn listing_for(point: Point, plan: Plan) -> Listing? {
  if not has_room(point, plan.parcel) or plan.parcel.delivery_days.is_empty() { return none }
  var listing = Listing { name: point.name, detour: 0, carry: 0, advice: [] }
  for delivery in modeled_deliveries(plan.parcel) {
    best = try modeled_chances(point, plan, delivery).first()
    listing.detour = max(listing.detour, best.detour)
    listing.carry = max(listing.carry, best.carry)
    listing.advice.push(best)
  }

  listing
}

pub fn modeled(plan: Plan) -> List<Listing> {
  points.filter_map(point => listing_for(point, plan)).sorted_by(row => (row.detour, row.carry))
}

// Where several reasons are true, the first of them is given.
pub fn modeled_obstacle(point: Point, plan: Plan) -> Obstacle? {
  usual = calls_at(point, without_days_off(plan))
  if usual.is_empty() { return :no_trips }
  if plan.parcel.delivery_days.is_empty() { return :no_delivery_day }
  if not has_room(point, plan.parcel) { return :too_big }
  if not usual.any(call => door_is_open(point, call.moment)) { return :always_closed }
  calls = if plan == without_days_off(plan) { usual } else { calls_at(point, plan) }
  any_time = Parcel { ..plan.parcel, needed_by: none }
  (missed, too_late) = (days_missed(calls, point, any_time), days_missed(calls, point, plan.parcel))
  if missed.is_empty() {
    return if too_late.is_empty() { none } else { :too_late(too_late) }
  }

  any_distance = Parcel { ..any_time, carry_limit: none }
  if days_missed(calls, point, any_distance).is_empty() {
    :too_far_to_carry
  } else {
    :sent_back(missed)
  }
}

// They're numbered as in the real code, since they go into one of its Obstacles.
fn days_missed(calls: [Call], point: Point, parcel: Parcel) -> List<Int> {
  modeled_deliveries(parcel)
    .filter(day => collecting(calls, point, parcel, day).is_empty())
    .map(day => real_monday(parcel) + day)
}
