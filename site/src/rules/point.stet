// Shops and lockers, and the parcel that has to be collected from one.
import ../town/corners { Corner }
import ./calendar { Date, day_for }
import ./hours { Opening }
import ./size { Cuboid, fits_somehow }
import ./week { TimeOfDay, Weekday, are_same_days, minutes_a_day, weekday_of }

pub data Compartment { name: Text, space: Cuboid }

// A shop takes a parcel of any size. A locker's compartments are listed from the smallest up.
pub type Kind = shop | locker(List<Compartment>)

pub const longest_hold = 14

pub type HoldDays = Int where 0 <= it <= longest_hold

pub data Point {
  key name: Text,
  corner: Corner,
  kind: Kind,
  hours: List<Opening>,
  // When the van has been, on the day of delivery.
  ready_from: TimeOfDay,
  // The parcel is sent back at midnight, this many days after the day of delivery.
  hold_days: HoldDays,
}

pub data Parcel {
  size: Cuboid,
  delivery_days: List<Weekday>,
  // The most meters that she's willing to carry it.
  carry_limit: Int? = none,
  earliest: Date? = none,
  // This only counts if there's an earliest date.
  needed_by: Date? = none,
}

// The first of the seven days in which it comes.
pub fn Parcel.first_day(self) -> Int {
  if @earliest is some(date) { day_for(date) } else { 0 }
}

// The day that one of its delivery days stands for.
pub fn Parcel.comes_on(self, delivery: Weekday) -> Int {
  claim weekday_of(result) == delivery and @first_day() <= result < @first_day() + 7

  @first_day() + (Int(delivery) - @first_day()).floor_mod(7)
}

// Its delivery days, from the first to come to the last.
pub fn Parcel.deliveries(self) -> List<Weekday> {
  claim is_permutation(result, @delivery_days) and are_same_days(result, @delivery_days)
  claim every i in 1..result.size { @comes_on(result[i - 1]) <= @comes_on(result[i]) }

  @delivery_days.sorted_by(delivery => @comes_on(delivery))
}

// The last day on which it's any use to her.
pub fn Parcel.last_useful_day(self) -> Int? {
  if @earliest is none { none } else { @needed_by.map(date => day_for(date)) }
}

// These two take the day on which the parcel comes.
pub fn Point.ready_at(self, comes: Int) -> Int { comes * minutes_a_day + @ready_from }

pub fn Point.last_day(self, comes: Int) -> Int { comes + @hold_days }

pub spec fn has_room_for(point: Point, size: Cuboid) -> Bool {
  match point.kind {
    :shop => true
    :locker(compartments) => any each in compartments { fits_somehow(size, each.space) }
  }
}

pub fn Point.takes(self, size: Cuboid) -> Bool {
  claim result == has_room_for(self, size)

  :locker(compartments) = @kind else return true
  compartments.any(each => size.turned_to_fit(each.space) is not none)
}
