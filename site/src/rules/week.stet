// Days and times. Trips and opening hours repeat every week. Day 0 is a Monday, and a moment is a
// count of minutes since that day began. If the parcel has a date, calendar.stet numbers the days,
// and otherwise it comes in the week of day 0. Both can be negative, as for a night shift that
// starts on the Sunday before.

pub const minutes_a_day = 1440

pub type TimeOfDay = Int where 0 <= it < minutes_a_day

pub table Weekday | label: Str  | short: Str {
  monday          | "Monday"    | "Mon"
  tuesday         | "Tuesday"   | "Tue"
  wednesday       | "Wednesday" | "Wed"
  thursday        | "Thursday"  | "Thu"
  friday          | "Friday"    | "Fri"
  saturday        | "Saturday"  | "Sat"
  sunday          | "Sunday"    | "Sun"
}

pub const workdays: List<Weekday> = [:monday, :tuesday, :wednesday, :thursday, :friday]
pub const every_day: List<Weekday> = workdays + [Weekday.saturday, :sunday]

pub fn weekday_of(day: Int) -> Weekday {
  claim Int(result) == day.floor_mod(7)

  Weekday.all[day.floor_mod(7)]
}

pub fn day_of(moment: Int) -> Int {
  claim result * minutes_a_day <= moment < (result + 1) * minutes_a_day

  moment.floor_div(minutes_a_day)
}

pub fn time_of(moment: Int) -> TimeOfDay { moment.floor_mod(minutes_a_day) }

pub fn clock(hour: Int, minute: Int = 0) -> Int { hour * 60 + minute }

// No day comes twice.
pub spec fn is_in_week_order(days: [Weekday]) -> Bool {
  every later in 0..days.size {
    every earlier in 0..later { Int(days[earlier]) < Int(days[later]) }
  }
}

pub spec fn are_same_days(days: [Weekday], others: [Weekday]) -> Bool {
  every day: Weekday { days.has(day) == others.has(day) }
}

pub fn in_week_order(days: [Weekday]) -> List<Weekday> {
  claim is_in_week_order(result) and are_same_days(result, days)

  Weekday.all.filter(day => days.has(day))
}

// `days` with `day` put in or taken out, in the order of the week.
pub fn toggled(days: [Weekday], day: Weekday) -> List<Weekday> {
  Weekday.all.filter(each => days.has(each) != (each == day))
}

expect toggled([:friday], :monday) == [:monday, :friday] and toggled([:friday], :friday) == []
expect weekday_of(-1) == :sunday and weekday_of(8) == :tuesday
expect (day_of(-1), time_of(-1)) == (-1, clock(23, 59))
