// Plans that are drawn from a seed, for the tests of the rules and of the page.
import random { Rng }
import ./calendar { Date, DaysOff }
import ./example { example }
import ./parcel { Parcel }
import ./plan { Plan }
import ./samples { date }
import ./trip { Stop, Trip }
import ./week { TimeOfDay, Weekday, clock }

// Generated trips seldom meet. These share four corners, and times that are equal or a minute
// apart.
const places: List<Stop> = [:home, :at(:e5), :at(:f4), :at(:c3)]
const times: List<TimeOfDay> = [0, clock(8, 29), clock(8, 30), clock(8, 31), clock(17), 1439]

fn draw_trip(edit rng: Rng, id: Int) -> Trip {
  var trip = Trip { ..example.trips[rng.below(2)], id, stops: [], days: [], returns: none }
  for _ in 0..2 + rng.below(2) { trip.stops.push(places[rng.below(places.size)]) }
  for day in Weekday.all {
    if rng.below(3) > 0 { trip.days.push(day) }
  }

  trip.leaves = times[rng.below(times.size)]
  if rng.below(3) == 0 { trip.returns = times[rng.below(times.size)] }
  trip
}

pub fn draw_linked_week(seed: Int) -> Plan {
  var rng = random.new(seed), plan = Plan { ..example, trips: [] }
  for id in 1..=2 + rng.below(6) { plan.trips.push(draw_trip(edit rng, id)) }
  if rng.below(2) == 0 { plan.parcel.carry_limit = 1000 + 500 * rng.below(5) }
  plan
}

// The first and last that are allowed, the ends of a leap February and of a year, and a plain one.
const starts: List<Text> = ["2000-01-01", "2099-12-10", "2028-02-20", "2027-12-20", "2027-01-11"]

fn draw_date(edit rng: Rng, start: Date, days: Int) -> Date {
  start.plus_days(rng.below(days)) else panic("it's far from the year 9999")
}

// A week that links up, or the example's, with dates, days off and any delivery days.
pub fn draw_dated_plan(seed: Int) -> Plan {
  var rng = random.new(seed)
  var plan = if rng.below(3) == 0 { example } else { draw_linked_week(seed) }
  start = date(starts[rng.below(starts.size)])
  plan.parcel.earliest = draw_date(edit rng, start, 7)
  if rng.below(2) == 0 { plan.parcel.needed_by = draw_date(edit rng, start, 20) }
  plan.parcel.delivery_days = []
  for day in Weekday.all {
    if rng.below(5) < 2 { plan.parcel.delivery_days.push(day) }
  }

  for _ in 0..rng.below(6) {
    first = draw_date(edit rng, start, 14)
    off = DaysOff { first, last: draw_date(edit rng, first, 1 + rng.below(7)) }
    at = rng.below(plan.trips.size + 1)
    if at == plan.trips.size { plan.days_off.push(off) } else { plan.trips[at].days_off.push(off) }
  }

  plan
}

pub fn with_late_days(plan: Plan) -> Plan {
  Plan { ..plan, parcel: Parcel { ..plan.parcel, may_be_late: true } }
}
