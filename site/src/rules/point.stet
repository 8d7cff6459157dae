// Shops and lockers: what they have room for, and from when until when they hold a parcel.
import ../town/corners { Corner }
import ./hours { Opening }
import ./size { Cuboid, fits_somehow }
import ./week { TimeOfDay, Weekday, minutes_a_day, weekday_of }

pub data Compartment { name: Text, space: Cuboid }

// A shop takes a parcel of any size. A locker's compartments are listed from the smallest up.
pub type Kind = shop | locker(List<Compartment>)

pub const longest_hold = 14

// The most days in a row that a point can be shut, if it ever opens.
pub const longest_shut = 6

pub type HoldDays = Int where 0 <= it <= longest_hold

pub data Point {
  key name: Text,
  corner: Corner,
  kind: Kind,
  hours: List<Opening>,
  // When the van has been, on a day that the point opens.
  ready_from: TimeOfDay,
  // The parcel is sent back at midnight, this many days after the day that it arrives.
  hold_days: HoldDays,
}

// Hours that run on past midnight belong to the day before.
fn Point.opens_on(self, weekday: Weekday) -> Bool {
  @hours.any(opening => opening.days.has(weekday))
}

// The days from `weekday` to the first on which it opens. If it never does, she has no chance to
// collect whatever this is.
pub fn Point.days_shut(self, weekday: Weekday) -> Int {
  claim 0 <= result <= longest_shut
  claim every days in 0..result { not @opens_on(weekday_of(Int(weekday) + days)) }
  claim if any day: Weekday { @opens_on(day) } { @opens_on(weekday_of(Int(weekday) + result)) }

  for days in 0..=longest_shut {
    if @opens_on(weekday_of(Int(weekday) + days)) { return days }
  }

  0
}

// The day on which the van leaves the parcel, and from which it's held.
pub fn Point.arrival(self, delivery: Int) -> Int {
  // Nothing waits at a point that opens on the delivery day.
  claim if @opens_on(weekday_of(delivery)) { result == delivery }

  delivery + @days_shut(weekday_of(delivery))
}

pub fn Point.ready_at(self, delivery: Int) -> Int {
  @arrival(delivery) * minutes_a_day + @ready_from
}

pub fn Point.last_day(self, delivery: Int) -> Int { @arrival(delivery) + @hold_days }

pub fn Point.held_days(self, delivery: Int) -> List<Int> {
  claim result.size == @last_day(delivery) - @arrival(delivery) + 1
  claim every i, day in result { day == @arrival(delivery) + i }

  arrival = @arrival(delivery)
  List.filled_by(@hold_days + 1, i => arrival + i)
}

pub spec fn has_room_for(point: Point, size: Cuboid) -> Bool {
  match point.kind {
    :shop => true
    :locker(compartments) => any each in compartments { fits_somehow(size, each.space) }
  }
}

pub fn Point.takes(self, size: Cuboid) -> Bool {
  claim result == has_room_for(self, size)

  :locker(compartments) = @kind else return true
  compartments.any(each => size.turned_to_fit(each.space) is not none)
}
