// Shops and lockers, and the parcel that has to be collected from one.
import ../town/corners { Corner }
import ./calendar { Date, day_for }
import ./hours { Opening }
import ./size { Cuboid, fits_somehow }
import ./week { TimeOfDay, Weekday, minutes_a_day, weekday_of }

pub data Compartment { name: Text, space: Cuboid }

// A shop takes a parcel of any size. A locker's compartments are listed from the smallest up.
pub type Kind = shop | locker(List<Compartment>)

pub const longest_hold = 14

// The most days in a row that a point can be shut, if it ever opens.
pub const longest_shut = 6

pub type HoldDays = Int where 0 <= it <= longest_hold

pub data Point {
  key name: Text,
  corner: Corner,
  kind: Kind,
  hours: List<Opening>,
  // When the van has been, on a day that the point opens.
  ready_from: TimeOfDay,
  // The parcel is sent back at midnight, this many days after the day that it arrives.
  hold_days: HoldDays,
}

pub data Parcel {
  size: Cuboid,
  // The weekdays that she has pressed, on which it may be due.
  delivery_days: List<Weekday>,
  // The most meters that she's willing to carry it.
  carry_limit: Int? = none,
  earliest: Date? = none,
  // This only counts if there's an earliest date.
  needed_by: Date? = none,
  may_be_late: Bool = false,
}

// The most days after its first day that a parcel can come. It's due on a Saturday, six days on,
// and slips to the Monday.
pub const latest_delivery = 8

// The first of the seven days in which it's due.
pub fn Parcel.first_day(self) -> Int {
  if @earliest is some(date) { day_for(date) } else { 0 }
}

// The day that one of the weekdays that she has pressed stands for.
pub fn Parcel.due_on(self, weekday: Weekday) -> Int {
  claim weekday_of(result) == weekday and @first_day() <= result < @first_day() + 7

  @first_day() + (Int(weekday) - @first_day()).floor_mod(7)
}

// A delivery day on which it isn't due is marked as a late one.
pub fn Parcel.is_due_on(self, day: Int) -> Bool {
  claim result == (@first_day() <= day < @first_day() + 7 and @delivery_days.has(weekday_of(day)))

  @delivery_days.any(weekday => @due_on(weekday) == day)
}

// It comes on a day that it's due or, if it may be late, on the next, which after a Saturday is the
// Monday. Without dates the week repeats, so a day of the next week is one of this week's.
pub spec fn might_come_on(parcel: Parcel, day: Int) -> Bool {
  any weekday in parcel.delivery_days {
    due = parcel.due_on(weekday)
    late = if weekday == :saturday { due + 2 } else { due + 1 }
    day == due
      or (parcel.may_be_late and day == if parcel.earliest is none { late % 7 } else { late })
  }
}

// The day on which it comes if it was due on `weekday`, and is late.
fn Parcel.late_on(self, weekday: Weekday) -> Int {
  day = @due_on(weekday) + if weekday == :saturday { 2 } else { 1 }
  if @earliest is none { Int(weekday_of(day)) } else { day }
}

// The days on which it might come, from the first to the last. The other rules call one a
// `delivery`.
pub fn Parcel.deliveries(self) -> List<Int> {
  claim every day: Int { result.has(day) == might_come_on(self, day) }
  claim every day in result { @first_day() <= day <= @first_day() + latest_delivery }
  claim result.is_empty() == @delivery_days.is_empty()
  claim every i in 1..result.size { result[i - 1] < result[i] }

  List.filled_by(latest_delivery + 1, i => @first_day() + i).filter(day => {
    @is_due_on(day) or (@may_be_late and @delivery_days.any(weekday => @late_on(weekday) == day))
  })
}

// An earliest date only moves its delivery days by whole weeks, though it may give one twice.
pub proof fn a_date_keeps_its_weekdays(parcel: Parcel, date: Date) {
  require parcel.earliest is none

  spec dated = Parcel { ..parcel, earliest: date }
  claim every day in dated.deliveries() { parcel.deliveries().has(Int(weekday_of(day))) }
  claim every day in parcel.deliveries() {
    any moved in dated.deliveries() { weekday_of(moved) == weekday_of(day) }
  }

  prove every weekday in parcel.delivery_days {
    dated.deliveries().has(dated.due_on(weekday))
      and (not parcel.may_be_late or dated.deliveries().has(dated.late_on(weekday)))
  }

  prove every day in parcel.deliveries() {
    any weekday in parcel.delivery_days {
      weekday_of(day) == weekday
        or (parcel.may_be_late and weekday_of(day) == weekday_of(dated.late_on(weekday)))
    }
  }
}

// The last day on which it's any use to her.
pub fn Parcel.last_useful_day(self) -> Int? {
  if @earliest is none { none } else { @needed_by.map(date => day_for(date)) }
}

// Hours that run on past midnight belong to the day before.
fn Point.opens_on(self, weekday: Weekday) -> Bool {
  @hours.any(opening => opening.days.has(weekday))
}

// The days from `weekday` to the first on which it opens. If it never does, she has no chance to
// collect whatever this is.
pub fn Point.days_shut(self, weekday: Weekday) -> Int {
  claim 0 <= result <= longest_shut
  claim every days in 0..result { not @opens_on(weekday_of(Int(weekday) + days)) }
  claim if any day: Weekday { @opens_on(day) } { @opens_on(weekday_of(Int(weekday) + result)) }

  for days in 0..=longest_shut {
    if @opens_on(weekday_of(Int(weekday) + days)) { return days }
  }

  0
}

// The day on which the van leaves the parcel, and from which it's held.
pub fn Point.arrival(self, delivery: Int) -> Int {
  // Nothing waits at a point that opens on the delivery day.
  claim if @opens_on(weekday_of(delivery)) { result == delivery }

  delivery + @days_shut(weekday_of(delivery))
}

pub fn Point.ready_at(self, delivery: Int) -> Int {
  @arrival(delivery) * minutes_a_day + @ready_from
}

pub fn Point.last_day(self, delivery: Int) -> Int { @arrival(delivery) + @hold_days }

pub spec fn has_room_for(point: Point, size: Cuboid) -> Bool {
  match point.kind {
    :shop => true
    :locker(compartments) => any each in compartments { fits_somehow(size, each.space) }
  }
}

pub fn Point.takes(self, size: Cuboid) -> Bool {
  claim result == has_room_for(self, size)

  :locker(compartments) = @kind else return true
  compartments.any(each => size.turned_to_fit(each.space) is not none)
}
