// Compares the ranking with a slow, plain model, which lives through about six weeks a trip at a
// time. It shares only the town and its distances with the real code. Its day 0 is the Monday of
// the week of the earliest date.
import random { Rng }
import time
import ../town/corners { Corner }
import ../town/points { points }
import ../town/routes { distance }
import ./calendar { Date, DaysOff, day_for }
import ./chance { Chance, weekly_calls }
import ./example { example }
import ./hours { Opening }
import ./journeys { journeys_of }
import ./obstacle { Obstacle }
import ./parcel { Parcel }
import ./plan { Plan }
import ./point { HoldDays, Point }
import ./promises { obstacle_for, offers_for }
import ./samples { date, january }
import ./size { centimeters }
import ./trip { Stop, Trip }
import ./visit { visits_to }
import ./week { TimeOfDay, Weekday, clock, day_of, every_day, weekday_of }

// One direction of a trip, on one day. `later` is where the box goes once it's over.
data Outing { trip: Trip, is_way_back: Bool, start: Int, stops: List<Corner>, later: List<Corner> }

// `to_door` is the stops that she makes on her way to the point, and `carried` those with the box.
pub data Call {
  trip_id: Int,
  is_way_back: Bool,
  moment: Int,
  to_door: List<Corner>,
  carried: List<Corner>,
  detour: Int,
  carry: Int,
  assumed_from: Corner?,
}

// A point that should be listed, with the call to make for each delivery day.
pub data Listing { name: Text, detour: Int, carry: Int, advice: List<Call> }

fn meters(stops: [Corner]) -> Int {
  if stops.size < 2 { 0 } else { distance(stops[0], stops[1]) + meters(stops[1..]) }
}

fn falls_on(days: [Weekday], day: Int) -> Bool { days.has(Weekday.all[(day + 70) % 7]) }

// Without an earliest date, days have no dates.
pub fn modeled_date(parcel: Parcel, day: Int) -> time.Date? {
  (try parcel.earliest).monday().plus_days(day)
}

// The first such weekday that isn't before the earliest date.
fn day_due(parcel: Parcel, weekday: Weekday) -> Int {
  day = Int(weekday)
  is_too_soon =
    modeled_date(parcel, day) is some(its) and parcel.earliest is some(first) and its < first
  if is_too_soon { day + 7 } else { day }
}

pub fn days_due(parcel: Parcel) -> List<Int> {
  parcel.delivery_days.map(weekday => day_due(parcel, weekday))
}

pub fn modeled_deliveries(parcel: Parcel) -> List<Int> {
  var days = Set.of(days_due(parcel))
  if parcel.may_be_late {
    for due in days_due(parcel) {
      var late = due + 1
      if falls_on([:sunday], late) { late += 1 }
      days.add(if parcel.earliest is none and late == 7 { 0 } else { late })
    }
  }

  days.map(day => day).sorted()
}

// The number that the real code has for the model's day 0.
pub fn real_monday(parcel: Parcel) -> Int { modeled_date(parcel, 0).map(day_for) else 0 }

pub fn speed_of(trip: Trip) -> Int {
  if trip.pace == :walk { 80 } else { 250 }
}

fn outings_on(trip: Trip, home: Corner, day: Int) -> List<Outing> {
  stops = trip.stops.map(stop => if stop is :at(corner) { corner } else { home })
  if meters(stops) == 0 or not falls_on(trip.days, day) { return [] }
  out = Outing { trip, is_way_back: false, start: day * 1440 + trip.leaves, stops, later: [] }
  returns = trip.returns else return [out]
  var back = day * 1440 + returns
  if back < out.start { back += 1440 }
  while (back - out.start) * speed_of(trip) < meters(stops) { back += 1 }
  [
    Outing { ..out, later: stops.reversed() },
    Outing { ..out, is_way_back: true, start: back, stops: stops.reversed() },
  ]
}

pub fn is_off_on(plan: Plan, trip: Trip, day: Int) -> Bool {
  today = modeled_date(plan.parcel, day) else return false
  (plan.days_off + trip.days_off).any(off => off.first <= today and today <= off.last)
}

// A trip is made in full or not at all, by the date on which she leaves.
fn made_on(plan: Plan, trip: Trip, day: Int) -> List<Outing> {
  if is_off_on(plan, trip, day) { [] } else { outings_on(trip, plan.home, day) }
}

pub fn without_days_off(plan: Plan) -> Plan {
  Plan { ..plan, days_off: [], trips: plan.trips.map(trip => Trip { ..trip, days_off: [] }) }
}

// When she sets out on each direction of the trip. There are none if it isn't counted.
pub fn modeled_starts(trip: Trip, home: Corner) -> List<Int> {
  outings_on(trip, home, Int(trip.days.first() else return [])).map(outing => outing.start)
}

// Every one-way trip and way back that ends at another corner, in the order that they set out. The
// sort keeps those of one minute in the order of her list.
fn timetable(plan: Plan) -> List<Outing> {
  var outings = List<Outing>()
  for trip in plan.trips {
    for day in -14..37 { outings.append(made_on(plan, trip, day)) }
  }

  outings
    .filter(outing => outing.trip.returns is none or outing.is_way_back)
    .filter(outing => outing.stops.first() != outing.stops.last())
    .sorted_by(outing => outing.start)
}

// The box stays where `made` ends, and goes with whatever sets out from there within 24 hours.
fn moves_after(made: [Outing], coming: [Outing]) -> List<Corner> {
  last = made.last() else return []
  var set_out = last.start, here = last.stops.last(), stops = List<Corner>()
  for outing in coming {
    if outing.start - made[0].start >= 24 * 60 { break }
    if outing.start <= set_out or outing.stops[0] != here { continue }
    (set_out, here) = (outing.start, outing.stops.last())
    stops.extend(outing.stops[1..])
  }

  stops
}

fn calls_along(point: Corner, outing: Outing, home: Corner) -> List<Call> {
  var calls = List<Call>()
  for place in 1..outing.stops.size {
    var route = copy outing.stops
    route.insert(place, point)
    var carried = List<Corner>(), assumed_from: Corner? = none
    for stop in route[place..] + outing.later {
      carried.push(stop)
      if stop == home { break }
    }

    if carried.last() != home {
      assumed_from = carried.last()
      carried.push(home)
    }

    calls.push(Call {
      trip_id: outing.trip.id,
      is_way_back: outing.is_way_back,
      moment: outing.start + meters(route[..place + 1]) / speed_of(outing.trip),
      to_door: route[..place + 1],
      carried,
      detour: meters(route) - meters(outing.stops),
      carry: meters(carried),
      assumed_from,
    })
  }

  calls
}

// Calls are in the order of her trips, with each one's ways out before its ways back.
fn calls_at(point: Point, plan: Plan) -> List<Call> {
  coming = timetable(plan)
  var calls = List<Call>()
  for trip in plan.trips {
    var outings = List<Outing>()
    for day in -7..36 {
      made = made_on(plan, trip, day)
      for outing in made {
        outings.push(Outing { ..outing, later: outing.later + moves_after(made, coming) })
      }
    }

    for outing in outings.sorted_by(each => each.is_way_back) {
      calls.append(calls_along(point.corner, outing, plan.home))
    }
  }

  calls
}

fn door_is_open(point: Point, moment: Int) -> Bool {
  for day in -8..37 {
    for opening in point.hours {
      time = moment - day * 1440
      if opening.opens <= time < opening.closes and falls_on(opening.days, day) { return true }
    }
  }

  false
}

fn has_room(point: Point, parcel: Parcel) -> Bool {
  :locker(compartments) = point.kind else return true
  box = [parcel.size.width, parcel.size.height, parcel.size.depth].sorted()
  compartments.any(each => {
    room = [each.space.width, each.space.height, each.space.depth].sorted()
    box[0] <= room[0] and box[1] <= room[1] and box[2] <= room[2]
  })
}

fn is_past_her_date(parcel: Parcel, call: Call) -> Bool {
  at_the_door = modeled_date(parcel, call.moment / 1440) else return false
  parcel.needed_by is some(needed) and at_the_door > needed
}

// The van tries each day until it finds one on which the point opens.
pub fn modeled_arrival(point: Point, delivery: Int) -> Int {
  opens = point.hours.any(opening => falls_on(opening.days, delivery))
  if opens { delivery } else { modeled_arrival(point, delivery + 1) }
}

// Those of `calls` at which she could take away a parcel that came on `delivery`.
fn collecting(calls: [Call], point: Point, parcel: Parcel, delivery: Int) -> List<Call> {
  midnight = modeled_arrival(point, delivery) * 1440
  calls.filter(call => {
    point.ready_from <= call.moment - midnight < (point.hold_days + 1) * 1440
      and door_is_open(point, call.moment)
      and not is_past_her_date(parcel, call)
      and (parcel.carry_limit is not some(most) or call.carry <= most)
  })
}

// Her chances to collect a parcel that came on `delivery`, from the best to the worst.
pub fn modeled_chances(point: Point, plan: Plan, delivery: Int) -> List<Call> {
  collecting(calls_at(point, plan), point, plan.parcel, delivery)
    .sorted_by(call => (call.detour, call.carry, call.moment))
}

fn listing_for(point: Point, plan: Plan) -> Listing? {
  if not has_room(point, plan.parcel) or plan.parcel.delivery_days.is_empty() { return none }
  var listing = Listing { name: point.name, detour: 0, carry: 0, advice: [] }
  for delivery in modeled_deliveries(plan.parcel) {
    best = try modeled_chances(point, plan, delivery).first()
    listing.detour = max(listing.detour, best.detour)
    listing.carry = max(listing.carry, best.carry)
    listing.advice.push(best)
  }

  listing
}

pub fn modeled(plan: Plan) -> List<Listing> {
  points.filter_map(point => listing_for(point, plan)).sorted_by(row => (row.detour, row.carry))
}

// Where several reasons are true, the first of them is given.
pub fn modeled_obstacle(point: Point, plan: Plan) -> Obstacle? {
  usual = calls_at(point, without_days_off(plan))
  if usual.is_empty() { return :no_trips }
  if plan.parcel.delivery_days.is_empty() { return :no_delivery_day }
  if not has_room(point, plan.parcel) { return :too_big }
  if not usual.any(call => door_is_open(point, call.moment)) { return :always_closed }
  calls = if plan == without_days_off(plan) { usual } else { calls_at(point, plan) }
  any_time = Parcel { ..plan.parcel, needed_by: none }
  (missed, too_late) = (days_missed(calls, point, any_time), days_missed(calls, point, plan.parcel))
  if missed.is_empty() {
    return if too_late.is_empty() { none } else { :too_late(too_late) }
  }

  any_distance = Parcel { ..any_time, carry_limit: none }
  if days_missed(calls, point, any_distance).is_empty() {
    :too_far_to_carry
  } else {
    :sent_back(missed)
  }
}

// They're numbered as in the real code, since they go into one of its Obstacles.
fn days_missed(calls: [Call], point: Point, parcel: Parcel) -> List<Int> {
  modeled_deliveries(parcel)
    .filter(day => collecting(calls, point, parcel, day).is_empty())
    .map(day => real_monday(parcel) + day)
}

fn expect_agreement(plan: Plan) {
  expect ranked(plan) == modeled(plan)
  journeys = journeys_of(plan)
  for point in points {
    expect obstacle_for(plan, point, journeys) == modeled_obstacle(point, plan)
  }
}

// The real code's answer, in the model's terms.
fn ranked(plan: Plan, among: [Point] = points) -> List<Listing> {
  monday = real_monday(plan.parcel)
  offers_for(plan, among).map(offer => Listing {
    name: offer.point.name,
    detour: offer.detour,
    carry: offer.carry,
    advice: offer.pickups.map(pickup => as_call(pickup.chance, monday)),
  })
}

fn as_call(chance: Chance, monday: Int) -> Call {
  visit = chance.visit
  Call {
    trip_id: visit.journey.trip_id,
    is_way_back: visit.journey.is_way_back,
    moment: chance.moment() - monday * 1440,
    to_door: visit.stops()[..visit.leg + 2],
    carried: visit.carried_along,
    detour: visit.detour,
    carry: visit.carry,
    assumed_from: visit.assumed_from,
  }
}

type Length = Int where 1 <= it <= 70
type Hundreds = Int where 0 <= it <= 30
type ShortTrip = Trip where it.stops.size <= 5

test "the ranking, the advice and the reasons agree with the model" (
  home: Corner,
  first: ShortTrip,
  second: ShortTrip,
  sides: (Length, Length, Length),
  delivery_days: List<Weekday>,
  limit: Hundreds?,
  may_be_late: Bool,
) {
  size = centimeters(sides.0, sides.1, sides.2)
  carry_limit = limit.map(hundreds => hundreds * 100)
  parcel = Parcel { size, delivery_days, carry_limit, may_be_late }
  plan = Plan { home, trips: [Trip { ..first, id: 1 }, Trip { ..second, id: 2 }], parcel }
  expect_agreement(plan)
}

test "the example week agrees with the model, wherever home is" {
  for home in Corner.all {
    for day in Weekday.all {
      plan = Plan { ..example, home, parcel: Parcel { ..example.parcel, delivery_days: [day] } }
      expect_agreement(plan)
    }
  }
}

// Generated trips seldom tie. These share their streets, so that only the carry, the time or the
// order of the trips tells their calls apart.
test "trips that tie agree with the model" {
  routes: List<List<Stop>> = [[:home, :at(:g2)], [:at(:g2), :home], [:home, :at(:g2), :home]]
  first = Trip { ..example.trips[0], days: every_day, leaves: clock(16), returns: clock(17) }
  for first_stops in routes {
    for stops in routes {
      for leaves in [clock(15), clock(16), clock(17), clock(23, 59)] {
        second = Trip { ..first, id: 2, stops, leaves }
        plan = Plan { ..example, trips: [Trip { ..first, stops: first_stops }, second] }
        expect_agreement(plan)
      }
    }
  }
}

// Generated trips seldom meet. These share four corners, and times that are equal or a minute
// apart.
const places: List<Stop> = [:home, :at(:e5), :at(:f4), :at(:c3)]
const times: List<TimeOfDay> = [0, clock(8, 29), clock(8, 30), clock(8, 31), clock(17), 1439]

fn draw_trip(edit rng: Rng, id: Int) -> Trip {
  var trip = Trip { ..example.trips[rng.below(2)], id, stops: [], days: [], returns: none }
  for _ in 0..2 + rng.below(2) { trip.stops.push(places[rng.below(places.size)]) }
  for day in Weekday.all {
    if rng.below(3) > 0 { trip.days.push(day) }
  }

  trip.leaves = times[rng.below(times.size)]
  if rng.below(3) == 0 { trip.returns = times[rng.below(times.size)] }
  trip
}

pub fn draw_linked_week(seed: Int) -> Plan {
  var rng = random.new(seed), plan = Plan { ..example, trips: [] }
  for id in 1..=2 + rng.below(6) { plan.trips.push(draw_trip(edit rng, id)) }
  if rng.below(2) == 0 { plan.parcel.carry_limit = 1000 + 500 * rng.below(5) }
  plan
}

test "the ranking of trips that lead on from one another agrees with the model" (seed: Int) {
  set_time_limit(2m)
  expect_agreement(draw_linked_week(seed))
}

// The ranking only shows the best calls, and a long carry is seldom among them.
test "every call of the week has the model's carry" (seed: Int, corner: Corner) {
  plan = draw_linked_week(seed)
  expected = calls_at(Point { ..points[0], corner }, plan)
  for call in weekly_calls(visits_to(corner, journeys_of(plan))) {
    expect expected.has(as_call(call, 0))
  }
}

// The first and last that are allowed, the ends of a leap February and of a year, and a plain one.
const starts: List<Text> = ["2000-01-01", "2099-12-10", "2028-02-20", "2027-12-20", "2027-01-11"]

fn draw_date(edit rng: Rng, start: Date, days: Int) -> Date {
  start.plus_days(rng.below(days)) else panic("it's far from the year 9999")
}

// A week that links up, or the example's, with dates, days off and any delivery days.
pub fn draw_dated_plan(seed: Int) -> Plan {
  var rng = random.new(seed)
  var plan = if rng.below(3) == 0 { example } else { draw_linked_week(seed) }
  start = date(starts[rng.below(starts.size)])
  plan.parcel.earliest = draw_date(edit rng, start, 7)
  if rng.below(2) == 0 { plan.parcel.needed_by = draw_date(edit rng, start, 20) }
  plan.parcel.delivery_days = []
  for day in Weekday.all {
    if rng.below(5) < 2 { plan.parcel.delivery_days.push(day) }
  }

  for _ in 0..rng.below(6) {
    first = draw_date(edit rng, start, 14)
    off = DaysOff { first, last: draw_date(edit rng, first, 1 + rng.below(7)) }
    at = rng.below(plan.trips.size + 1)
    if at == plan.trips.size { plan.days_off.push(off) } else { plan.trips[at].days_off.push(off) }
  }

  plan
}

test "a plan with dates agrees with the model" (seed: Int) {
  set_time_limit(2m)
  expect_agreement(draw_dated_plan(seed))
}

pub fn with_late_days(plan: Plan) -> Plan {
  Plan { ..plan, parcel: Parcel { ..plan.parcel, may_be_late: true } }
}

test "a plan with dates, whose parcel may be late, agrees with the model" (seed: Int) {
  set_time_limit(2m)
  expect_agreement(with_late_days(draw_dated_plan(seed)))
}

test "the delivery days are the model's, whichever are pressed and whenever the first is" {
  for pressed in 0..128 {
    delivery_days = Weekday.all.filter(day => (pressed >> Int(day)) & 1 == 1)
    for first in 10..18 {
      earliest: Date? = if first == 10 { none } else { january(first) }
      for may_be_late in [false, true] {
        parcel = Parcel { ..example.parcel, delivery_days, earliest, may_be_late }
        expect parcel.deliveries().map(day => day - real_monday(parcel))
          == modeled_deliveries(parcel)
      }
    }
  }
}

// It's due on Saturday the 16th, comes on the 18th, and her only trip is on the last day it's held.
test "with days off, the last day that the latest parcel could be held is searched" {
  point = Point { ..points[2], hold_days: 14 }
  parcel = Parcel { ..example.parcel, earliest: january(10), delivery_days: [:saturday] }
  days_off: List<DaysOff> = [DaysOff { first: january(18), last: january(31) }]
  trip = Trip { ..example.trips[0], days: every_day }
  [offer] = offers_for(with_late_days(Plan { ..example, trips: [trip], parcel, days_off }), [point])
    else panic("it's listed")
  expect day_of(offer.pickups[1].chance.moment()) == day_for(date("2027-02-01"))
}

// The same parcel, at a point that only opens on Sundays, arrives on the 24th.
test "so it is if the point is then shut for six days" {
  hours: List<Opening> = [Opening { days: [:sunday], opens: 0, closes: 1440 }]
  point = Point { ..points[2], hours, hold_days: 14 }
  parcel = Parcel { ..example.parcel, earliest: january(10), delivery_days: [:saturday] }
  days_off: List<DaysOff> = [DaysOff { first: january(18), last: date("2027-02-06") }]
  trip = Trip { ..example.trips[0], days: every_day }
  [offer] = offers_for(with_late_days(Plan { ..example, trips: [trip], parcel, days_off }), [point])
    else panic("it's listed")
  expect day_of(offer.pickups[1].chance.moment()) == day_for(date("2027-02-07"))
}

// The town's points are seldom shut, and none that opens past midnight ever is.
test "a point that's shut on any days agrees with the model" (seed: Int, hold_days: HoldDays) {
  var rng = random.new(seed), plan = draw_dated_plan(seed)
  plan.parcel.may_be_late = rng.below(2) == 0
  if rng.below(3) == 0 { plan.parcel.earliest = none }
  hours = List.filled_by(1 + rng.below(4), _ => {
    opens = rng.below(1440)
    Opening { days: [Weekday.all[rng.below(7)]], opens, closes: opens + 720 + rng.below(721) }
  })

  point = Point { ..points[rng.below(points.size)], hours, hold_days }
  expect ranked(plan, among: [point]).first() == listing_for(point, plan)
  expect obstacle_for(plan, point, journeys_of(plan)) == modeled_obstacle(point, plan)
}

// The ranking, with each day's advice timed from the start of the week in which the parcel comes.
fn by_weekday(plan: Plan) -> List<Listing> {
  offers_for(plan, points).map(offer => {
    advice = offer.pickups.sorted_by(pickup => Int(weekday_of(pickup.delivery))).map(pickup => {
      as_call(pickup.chance, pickup.delivery - Int(weekday_of(pickup.delivery)))
    })

    Listing { name: offer.point.name, detour: offer.detour, carry: offer.carry, advice }
  })
}

test "giving only an earliest date changes no point, rank, detour, carry or time" (seed: Int) {
  var dated = without_days_off(draw_dated_plan(seed))
  dated.parcel.needed_by = none
  expect by_weekday(dated)
    == by_weekday(Plan { ..dated, parcel: Parcel { ..dated.parcel, earliest: none } })
}

// With dates, a weekday may have a second row. Its advice has to be that of the first, a week on.
test "nor does it for a parcel that may be late" (seed: Int) {
  var dated = with_late_days(without_days_off(draw_dated_plan(seed)))
  dated.parcel.needed_by = none
  undated = Plan { ..dated, parcel: Parcel { ..dated.parcel, earliest: none } }
  (after, before) = (offers_for(dated, points), offers_for(undated, points))
  expect after.map(offer => (offer.point, offer.detour, offer.carry))
    == before.map(offer => (offer.point, offer.detour, offer.carry))
  for i, offer in after {
    for pickup in offer.pickups {
      weekday = Int(weekday_of(pickup.delivery))
      same = before[i].pickups.first_where(each => each.delivery == weekday)
      expect same.map(each => as_call(each.chance, 0))
        == as_call(pickup.chance, pickup.delivery - weekday)
    }
  }
}

test "without an earliest date, the other dates have no effect" (seed: Int) {
  var plan = draw_dated_plan(seed)
  plan.parcel.earliest = none
  bare = Plan { ..without_days_off(plan), parcel: Parcel { ..plan.parcel, needed_by: none } }
  expect ranked(plan) == ranked(bare)
}

test "every call on every date has the model's carry, and none is on a day off" (
  seed: Int,
  corner: Corner,
) {
  plan = draw_dated_plan(seed)
  monday = day_for(modeled_date(plan.parcel, 0) else panic("it has dates"))
  var found = List<Call>()
  for visit in visits_to(corner, journeys_of(plan)) {
    for day in monday - 7..monday + 36 {
      if visit.journey.is_made_on(day) { found.push(as_call(Chance { visit, day }, monday)) }
    }
  }

  // It may be held from the earliest date until eight days, six shut ones and a fortnight later.
  from = plan.parcel.first_day() - monday
  expected = calls_at(Point { ..points[0], corner }, plan)
  expect found.all(call => expected.has(call))
  expect expected.all(
    call => found.has(call) or not (from <= call.moment.floor_div(1440) <= from + 28)
  )
}

// Sunday's walk is still going on Tuesday, and the lockers don't hold a parcel until the next one.
test "a trip that lasts for days agrees with the model" {
  stops = [Stop.home] + List.filled_by(110, i => Stop.at(if i % 2 == 0 { :h1 } else { :a6 }))
  tour = Trip { ..example.trips[2], stops, returns: none }
  parcel = Parcel { ..example.parcel, earliest: date("2027-01-12"), delivery_days: [:tuesday] }
  off = date(each("2027-01-10", "2027-01-11"))
  plan = Plan { ..example, trips: [tour], parcel, days_off: [DaysOff { first: off, last: off }] }
  expect ranked(plan).any(row => row.name == "Station Lockers") == (off.day == 11)
  expect_agreement(plan)
}
