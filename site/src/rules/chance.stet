// Her chances to collect a parcel that was delivered to one point on one day.
import ./calendar { Date, day_for }
import ./hours { is_open, is_open_at, repeats_weekly }
import ./parcel { Parcel }
import ./point { Point }
import ./visit { Visit }
import ./week { day_of, minutes_a_day, weekday_of }

// A visit, on the trip that begins on a certain day.
pub data Chance { visit: Visit, day: Int }

pub fn Chance.moment(self) -> Int { @day * minutes_a_day + @visit.arrives }

// Each visit on each day of one week that it could be made, whether or not the door is open.
pub fn weekly_calls(visits: [Visit]) -> List<Chance> {
  claim every call in result {
    visits.has(call.visit)
      and 0 <= call.day < 7
      and call.visit.journey.days.has(weekday_of(call.day))
  }

  claim every visit in visits {
    every day in visit.journey.days { result.has(Chance { visit, day: Int(day) }) }
  }

  visits.flat_map(visit => visit.journey.days.map(day => Chance { visit, day: Int(day) }))
}

// She makes the trip that day. When she's at the door the parcel has arrived and hasn't been sent
// back, the door is open, and it's in time. The box isn't too far to carry.
pub spec fn can_collect(
  point: Point,
  parcel: Parcel,
  delivery: Int,
  visit: Visit,
  day: Int,
) -> Bool {
  moment = day * minutes_a_day + visit.arrives
  arrival = delivery + point.days_shut(weekday_of(delivery))
  delivered = arrival * minutes_a_day + point.ready_from
  sent_back = (arrival + point.hold_days + 1) * minutes_a_day
  visit.journey.is_made_on(day)
    and delivered <= moment < sent_back
    and is_open_at(point.hours, moment)
    and is_in_time(parcel, moment)
    and visit.carry <= (parcel.carry_limit else visit.carry)
}

// It's before the end of the date that she needs it by, if the parcel has both its dates.
pub spec fn is_in_time(parcel: Parcel, moment: Int) -> Bool {
  date = parcel.needed_by else return true
  parcel.earliest is none or moment < (day_for(date) + 1) * minutes_a_day
}

pub fn chances(point: Point, parcel: Parcel, delivery: Int, visits: [Visit]) -> List<Chance> {
  claim every chance in result {
    visits.has(chance.visit) and can_collect(point, parcel, delivery, chance.visit, chance.day)
  }

  claim every visit in visits {
    every day: Int {
      if can_collect(point, parcel, delivery, visit, day) { result.has(Chance { visit, day }) }
    }
  }

  var found = List<Chance>()
  for visit in visits {
    // A journey may get to the door a day or more after its trip began.
    lag = day_of(visit.arrives)
    for day in point.arrival(delivery) - lag..point.last_day(delivery) - lag + 1 {
      invariant every before: Int {
        if before < day and can_collect(point, parcel, delivery, visit, before) {
          found.has(Chance { visit, day: before })
        }
      }

      chance = Chance { visit, day }
      if works(point, parcel, delivery, chance) { found.push(chance) }
    }
  }

  found
}

fn works(point: Point, parcel: Parcel, delivery: Int, chance: Chance) -> Bool {
  claim result == can_collect(point, parcel, delivery, chance.visit, chance.day)

  if parcel.carry_limit is some(limit) and chance.visit.carry > limit { return false }
  moment = chance.moment()
  if parcel.last_useful_day() is some(last) and day_of(moment) > last { return false }
  moment >= point.ready_at(delivery)
    and day_of(moment) <= point.last_day(delivery)
    and chance.visit.journey.is_made_on(chance.day)
    and is_open(point.hours, moment)
}

// The smaller detour wins. Ties go to the shorter carry, and then to the earlier time.
pub spec fn is_no_worse(chance: Chance, visit: Visit, day: Int) -> Bool {
  if chance.visit.detour != visit.detour { return chance.visit.detour < visit.detour }
  if chance.visit.carry != visit.carry { return chance.visit.carry < visit.carry }
  chance.day * minutes_a_day + chance.visit.arrives <= day * minutes_a_day + visit.arrives
}

pub fn best_chance(point: Point, parcel: Parcel, delivery: Int, visits: [Visit]) -> Chance? {
  claim if result is some(best) {
    visits.has(best.visit) and can_collect(point, parcel, delivery, best.visit, best.day)
  }

  claim every visit in visits {
    every day: Int {
      if can_collect(point, parcel, delivery, visit, day) {
        result is some(best) and is_no_worse(best, visit, day)
      }
    }
  }

  chances(point, parcel, delivery, visits)
    .min_by(chance => (chance.visit.detour, chance.visit.carry, chance.moment()))
}

// What she's told about one delivery day. It's too late if only her "Need it by" date is to blame.
pub type Advice = collect(Chance) | too_late | no_chance

pub fn advice_for(point: Point, parcel: Parcel, delivery: Int, visits: [Visit]) -> Advice {
  claim if best_chance(point, parcel, delivery, visits) is some(best) {
    result == :collect(best)
  } else {
    result is :too_late | :no_chance
  }

  // She's told that there's no chance at all just when there'd be none without that date either.
  spec whenever = Parcel { ..parcel, needed_by: none }
  claim (result != :no_chance) == any visit in visits {
    any day: Int { can_collect(point, whenever, delivery, visit, day) }
  }

  if best_chance(point, parcel, delivery, visits) is some(best) { return :collect(best) }
  unhurried = Parcel { ..parcel, needed_by: none }
  if best_chance(point, unhurried, delivery, visits) is none { :no_chance } else { :too_late }
}

pub spec fn costs_the_same(chance: Chance?, other: Chance?) -> Bool {
  chance?.visit.detour == other?.visit.detour and chance?.visit.carry == other?.visit.carry
}

// Allowing for a late parcel changes no day's detour or carry.
pub proof fn a_day_is_judged_alone(point: Point, parcel: Parcel, delivery: Int, visits: [Visit]) {
  spec late = Parcel { ..parcel, may_be_late: true }
  claim costs_the_same(
    best_chance(point, parcel, delivery, visits),
    best_chance(point, late, delivery, visits),
  )
}

// If every week is alike, an earliest date only moves the best chance by whole weeks.
pub proof fn a_date_alone_changes_nothing(
  point: Point,
  parcel: Parcel,
  date: Date,
  delivery: Int,
  dated_delivery: Int,
  visits: [Visit],
) {
  require parcel.earliest is none, parcel.needed_by is none
  require every visit in visits { visit.journey.dates == :all_but([]) }
  require parcel.deliveries().has(delivery), weekday_of(delivery) == weekday_of(dated_delivery)
  require Parcel { ..parcel, earliest: date }.deliveries().has(dated_delivery)

  spec dated = Parcel { ..parcel, earliest: date }
  spec shift = dated_delivery - delivery
  spec before = best_chance(point, parcel, delivery, visits)
  spec after = best_chance(point, dated, dated_delivery, visits)
  claim (before is none) == (after is none)
  claim if before is some(a) and after is some(b) {
    a.visit.detour == b.visit.detour
      and a.visit.carry == b.visit.carry
      and a.moment() + shift * minutes_a_day == b.moment()
  }

  if before is some(a) {
    weeks_are_alike(point, parcel, dated, delivery, a.visit, a.day, shift)
  }

  if after is some(b) {
    weeks_are_alike(point, dated, parcel, dated_delivery, b.visit, b.day, -shift)
  }
}

proof fn weeks_are_alike(
  point: Point,
  parcel: Parcel,
  moved: Parcel,
  delivery: Int,
  visit: Visit,
  day: Int,
  shift: Int,
) {
  require parcel.needed_by is none, moved == Parcel { ..parcel, earliest: moved.earliest }
  require shift.floor_mod(7) == 0, parcel.deliveries().has(delivery)
  require moved.deliveries().has(delivery + shift)
  require visit.journey.dates == :all_but([]), can_collect(point, parcel, delivery, visit, day)
  claim can_collect(point, moved, delivery + shift, visit, day + shift)

  repeats_weekly(point.hours, day * minutes_a_day + visit.arrives, shift)
}
