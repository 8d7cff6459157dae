// The parcel, and the days on which it might come.
import ./calendar { Date, day_for }
import ./size { Cuboid }
import ./week { Weekday, weekday_of }

pub data Parcel {
  size: Cuboid,
  // The weekdays that she has pressed, on which it may be due.
  delivery_days: List<Weekday>,
  // The most meters that she's willing to carry it.
  carry_limit: Int? = none,
  earliest: Date? = none,
  // This only counts if there's an earliest date.
  needed_by: Date? = none,
  may_be_late: Bool = false,
}

// The most days after its first day that a parcel can come. It's due on a Saturday, six days on,
// and slips to the Monday.
pub const latest_delivery = 8

// The first of the seven days in which it's due.
pub fn Parcel.first_day(self) -> Int {
  if @earliest is some(date) { day_for(date) } else { 0 }
}

// The day that one of the weekdays that she has pressed stands for.
pub fn Parcel.due_on(self, weekday: Weekday) -> Int {
  claim weekday_of(result) == weekday and @first_day() <= result < @first_day() + 7

  @first_day() + (Int(weekday) - @first_day()).floor_mod(7)
}

// A delivery day on which it isn't due is marked as a late one.
pub fn Parcel.is_due_on(self, day: Int) -> Bool {
  claim result == (@first_day() <= day < @first_day() + 7 and @delivery_days.has(weekday_of(day)))

  @delivery_days.any(weekday => @due_on(weekday) == day)
}

// It comes on a day that it's due or, if it may be late, on the next, which after a Saturday is the
// Monday. Without dates the week repeats, so a day of the next week is one of this week's.
pub spec fn might_come_on(parcel: Parcel, day: Int) -> Bool {
  any weekday in parcel.delivery_days {
    due = parcel.due_on(weekday)
    late = if weekday == :saturday { due + 2 } else { due + 1 }
    day == due
      or (parcel.may_be_late and day == if parcel.earliest is none { late % 7 } else { late })
  }
}

// The day on which it comes if it was due on `weekday`, and is late.
fn Parcel.late_on(self, weekday: Weekday) -> Int {
  day = @due_on(weekday) + if weekday == :saturday { 2 } else { 1 }
  if @earliest is none { Int(weekday_of(day)) } else { day }
}

// The days on which it might come, from the first to the last. The other rules call one a
// `delivery`.
pub fn Parcel.deliveries(self) -> List<Int> {
  claim every day: Int { result.has(day) == might_come_on(self, day) }
  claim every day in result { @first_day() <= day <= @first_day() + latest_delivery }
  claim result.is_empty() == @delivery_days.is_empty()
  claim every i in 1..result.size { result[i - 1] < result[i] }

  List.filled_by(latest_delivery + 1, i => @first_day() + i).filter(day => {
    @is_due_on(day) or (@may_be_late and @delivery_days.any(weekday => @late_on(weekday) == day))
  })
}

// An earliest date only moves its delivery days by whole weeks, though it may give one twice.
pub proof fn a_date_keeps_its_weekdays(parcel: Parcel, date: Date) {
  require parcel.earliest is none

  spec dated = Parcel { ..parcel, earliest: date }
  claim every day in dated.deliveries() { parcel.deliveries().has(Int(weekday_of(day))) }
  claim every day in parcel.deliveries() {
    any moved in dated.deliveries() { weekday_of(moved) == weekday_of(day) }
  }

  prove every weekday in parcel.delivery_days {
    dated.deliveries().has(dated.due_on(weekday))
      and (not parcel.may_be_late or dated.deliveries().has(dated.late_on(weekday)))
  }

  prove every day in parcel.deliveries() {
    any weekday in parcel.delivery_days {
      weekday_of(day) == weekday
        or (parcel.may_be_late and weekday_of(day) == weekday_of(dated.late_on(weekday)))
    }
  }
}

// The last day on which it's any use to her.
pub fn Parcel.last_useful_day(self) -> Int? {
  if @earliest is none { none } else { @needed_by.map(date => day_for(date)) }
}
