// Compares the real code's answers with the model's, and with its own for a plan that differs only
// in what shouldn't matter.
import random
import ../town/corners { Corner }
import ../town/points { points }
import ./calendar { Date, DaysOff, day_for }
import ./chance { Chance, weekly_calls }
import ./drawn_plans { draw_dated_plan, draw_linked_week, with_late_days }
import ./example { example }
import ./hours { Opening }
import ./journeys { journeys_of }
import ./model {
  Call, Listing, calls_at, listing_for, modeled, modeled_date, modeled_deliveries, modeled_obstacle,
  real_monday, without_days_off,
}
import ./parcel { Parcel }
import ./plan { Plan }
import ./point { HoldDays, Point }
import ./promises { obstacle_for, offers_for }
import ./samples { date, january }
import ./size { centimeters }
import ./trip { Stop, Trip }
import ./visit { visits_to }
import ./week { Weekday, clock, day_of, every_day, weekday_of }

fn expect_agreement(plan: Plan) {
  expect ranked(plan) == modeled(plan)
  journeys = journeys_of(plan)
  for point in points {
    expect obstacle_for(plan, point, journeys) == modeled_obstacle(point, plan)
  }
}

// The real code's answer, in the model's terms.
fn ranked(plan: Plan, among: [Point] = points) -> List<Listing> {
  monday = real_monday(plan.parcel)
  offers_for(plan, among).map(offer => Listing {
    name: offer.point.name,
    detour: offer.detour,
    carry: offer.carry,
    advice: offer.pickups.map(pickup => as_call(pickup.chance, monday)),
  })
}

fn as_call(chance: Chance, monday: Int) -> Call {
  visit = chance.visit
  Call {
    trip_id: visit.journey.trip_id,
    is_way_back: visit.journey.is_way_back,
    moment: chance.moment() - monday * 1440,
    to_door: visit.stops()[..visit.leg + 2],
    carried: visit.carried_along,
    detour: visit.detour,
    carry: visit.carry,
    assumed_from: visit.assumed_from,
  }
}

type Length = Int where 1 <= it <= 70
type Hundreds = Int where 0 <= it <= 30
type ShortTrip = Trip where it.stops.size <= 5

test "the ranking, the advice and the reasons agree with the model" (
  home: Corner,
  first: ShortTrip,
  second: ShortTrip,
  sides: (Length, Length, Length),
  delivery_days: List<Weekday>,
  limit: Hundreds?,
  may_be_late: Bool,
) {
  size = centimeters(sides.0, sides.1, sides.2)
  carry_limit = limit.map(hundreds => hundreds * 100)
  parcel = Parcel { size, delivery_days, carry_limit, may_be_late }
  plan = Plan { home, trips: [Trip { ..first, id: 1 }, Trip { ..second, id: 2 }], parcel }
  expect_agreement(plan)
}

test "the example week agrees with the model, wherever home is" {
  for home in Corner.all {
    for day in Weekday.all {
      plan = Plan { ..example, home, parcel: Parcel { ..example.parcel, delivery_days: [day] } }
      expect_agreement(plan)
    }
  }
}

// Generated trips seldom tie. These share their streets, so that only the carry, the time or the
// order of the trips tells their calls apart.
test "trips that tie agree with the model" {
  routes: List<List<Stop>> = [[:home, :at(:g2)], [:at(:g2), :home], [:home, :at(:g2), :home]]
  first = Trip { ..example.trips[0], days: every_day, leaves: clock(16), returns: clock(17) }
  for first_stops in routes {
    for stops in routes {
      for leaves in [clock(15), clock(16), clock(17), clock(23, 59)] {
        second = Trip { ..first, id: 2, stops, leaves }
        plan = Plan { ..example, trips: [Trip { ..first, stops: first_stops }, second] }
        expect_agreement(plan)
      }
    }
  }
}

test "the ranking of trips that lead on from one another agrees with the model" (seed: Int) {
  set_time_limit(2m)
  expect_agreement(draw_linked_week(seed))
}

// The ranking only shows the best calls, and a long carry is seldom among them.
test "every call of the week has the model's carry" (seed: Int, corner: Corner) {
  plan = draw_linked_week(seed)
  expected = calls_at(Point { ..points[0], corner }, plan)
  for call in weekly_calls(visits_to(corner, journeys_of(plan))) {
    expect expected.has(as_call(call, 0))
  }
}

test "a plan with dates agrees with the model" (seed: Int) {
  set_time_limit(2m)
  expect_agreement(draw_dated_plan(seed))
}

test "a plan with dates, whose parcel may be late, agrees with the model" (seed: Int) {
  set_time_limit(2m)
  expect_agreement(with_late_days(draw_dated_plan(seed)))
}

test "the delivery days are the model's, whichever are pressed and whenever the first is" {
  for pressed in 0..128 {
    delivery_days = Weekday.all.filter(day => (pressed >> Int(day)) & 1 == 1)
    for first in 10..18 {
      earliest: Date? = if first == 10 { none } else { january(first) }
      for may_be_late in [false, true] {
        parcel = Parcel { ..example.parcel, delivery_days, earliest, may_be_late }
        expect parcel.deliveries().map(day => day - real_monday(parcel))
          == modeled_deliveries(parcel)
      }
    }
  }
}

// It's due on Saturday the 16th, comes on the 18th, and her only trip is on the last day it's held.
test "with days off, the last day that the latest parcel could be held is searched" {
  point = Point { ..points[2], hold_days: 14 }
  parcel = Parcel { ..example.parcel, earliest: january(10), delivery_days: [:saturday] }
  days_off: List<DaysOff> = [DaysOff { first: january(18), last: january(31) }]
  trip = Trip { ..example.trips[0], days: every_day }
  [offer] = offers_for(with_late_days(Plan { ..example, trips: [trip], parcel, days_off }), [point])
    else panic("it's listed")
  expect day_of(offer.pickups[1].chance.moment()) == day_for(date("2027-02-01"))
}

// It's due on Saturday the 16th, comes on the 18th, and arrives on the 24th, as the point only
// opens on Sundays.
test "with days off, the last day is searched even if the point is first shut for six days" {
  hours: List<Opening> = [Opening { days: [:sunday], opens: 0, closes: 1440 }]
  point = Point { ..points[2], hours, hold_days: 14 }
  parcel = Parcel { ..example.parcel, earliest: january(10), delivery_days: [:saturday] }
  days_off: List<DaysOff> = [DaysOff { first: january(18), last: date("2027-02-06") }]
  trip = Trip { ..example.trips[0], days: every_day }
  [offer] = offers_for(with_late_days(Plan { ..example, trips: [trip], parcel, days_off }), [point])
    else panic("it's listed")
  expect day_of(offer.pickups[1].chance.moment()) == day_for(date("2027-02-07"))
}

// The town's points are seldom shut, and none that opens past midnight ever is.
test "a point that's shut on any days agrees with the model" (seed: Int, hold_days: HoldDays) {
  var rng = random.new(seed), plan = draw_dated_plan(seed)
  plan.parcel.may_be_late = rng.below(2) == 0
  if rng.below(3) == 0 { plan.parcel.earliest = none }
  hours = List.filled_by(1 + rng.below(4), _ => {
    opens = rng.below(1440)
    Opening { days: [Weekday.all[rng.below(7)]], opens, closes: opens + 720 + rng.below(721) }
  })

  point = Point { ..points[rng.below(points.size)], hours, hold_days }
  expect ranked(plan, among: [point]).first() == listing_for(point, plan)
  expect obstacle_for(plan, point, journeys_of(plan)) == modeled_obstacle(point, plan)
}

// The ranking, with each day's advice timed from the start of the week in which the parcel comes.
fn by_weekday(plan: Plan) -> List<Listing> {
  offers_for(plan, points).map(offer => {
    advice = offer.pickups.sorted_by(pickup => Int(weekday_of(pickup.delivery))).map(pickup => {
      as_call(pickup.chance, pickup.delivery - Int(weekday_of(pickup.delivery)))
    })

    Listing { name: offer.point.name, detour: offer.detour, carry: offer.carry, advice }
  })
}

test "giving only an earliest date changes no point, rank, detour, carry or time" (seed: Int) {
  var dated = without_days_off(draw_dated_plan(seed))
  dated.parcel.needed_by = none
  expect by_weekday(dated)
    == by_weekday(Plan { ..dated, parcel: Parcel { ..dated.parcel, earliest: none } })
}

// With dates, a weekday may have a second row. Its advice has to be that of the first, a week on.
test "giving only an earliest date changes no answer for a parcel that may be late" (seed: Int) {
  var dated = with_late_days(without_days_off(draw_dated_plan(seed)))
  dated.parcel.needed_by = none
  undated = Plan { ..dated, parcel: Parcel { ..dated.parcel, earliest: none } }
  (after, before) = (offers_for(dated, points), offers_for(undated, points))
  expect after.map(offer => (offer.point, offer.detour, offer.carry))
    == before.map(offer => (offer.point, offer.detour, offer.carry))
  for i, offer in after {
    for pickup in offer.pickups {
      weekday = Int(weekday_of(pickup.delivery))
      same = before[i].pickups.first_where(each => each.delivery == weekday)
      expect same.map(each => as_call(each.chance, 0))
        == as_call(pickup.chance, pickup.delivery - weekday)
    }
  }
}

test "without an earliest date, the other dates have no effect" (seed: Int) {
  var plan = draw_dated_plan(seed)
  plan.parcel.earliest = none
  bare = Plan { ..without_days_off(plan), parcel: Parcel { ..plan.parcel, needed_by: none } }
  expect ranked(plan) == ranked(bare)
}

test "every call on every date has the model's carry, and none is on a day off" (
  seed: Int,
  corner: Corner,
) {
  plan = draw_dated_plan(seed)
  monday = day_for(modeled_date(plan.parcel, 0) else panic("it has dates"))
  var found = List<Call>()
  for visit in visits_to(corner, journeys_of(plan)) {
    for day in monday - 7..monday + 36 {
      if visit.journey.is_made_on(day) { found.push(as_call(Chance { visit, day }, monday)) }
    }
  }

  // It may be held from the earliest date until eight days, six shut ones and a fortnight later.
  from = plan.parcel.first_day() - monday
  expected = calls_at(Point { ..points[0], corner }, plan)
  expect found.all(call => expected.has(call))
  expect expected.all(
    call => found.has(call) or not (from <= call.moment.floor_div(1440) <= from + 28)
  )
}

// Sunday's walk is still going on Tuesday, and the lockers don't hold a parcel until the next one.
test "a trip that lasts for days agrees with the model" {
  stops = [Stop.home] + List.filled_by(110, i => Stop.at(if i % 2 == 0 { :h1 } else { :a6 }))
  tour = Trip { ..example.trips[2], stops, returns: none }
  parcel = Parcel { ..example.parcel, earliest: date("2027-01-12"), delivery_days: [:tuesday] }
  off = date(each("2027-01-10", "2027-01-11"))
  plan = Plan { ..example, trips: [tour], parcel, days_off: [DaysOff { first: off, last: off }] }
  expect ranked(plan).any(row => row.name == "Station Lockers") == (off.day == 11)
  expect_agreement(plan)
}
