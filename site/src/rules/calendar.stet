// Real dates, and the numbers that the rules know their days by.
import time

pub const first_year = 2000
pub const last_year = 2099

pub type Date = time.Date where first_year <= it.year <= last_year

// Dates are written as a browser's date field gives them.
pub const first_date = "{first_year}-01-01"
pub const last_date = "{last_year}-12-31"

pub fn read_date(text: Str) -> Date? { Date.of(try time.Date.parse(text)) }

// 1 January 1970 was a Thursday, and the rules' day 0 has to be a Monday.
const first_thursday = 3

pub fn day_for(date: time.Date) -> Int { date.day_number() + first_thursday }

pub fn date_of(day: Int) -> time.Date { time.Date.from_day_number(day - first_thursday) }

// Both dates are included.
pub data DaysOff { first: Date, last: Date } where first <= last

pub fn is_off(days_off: [DaysOff], day: Int) -> Bool {
  days_off.any(each => day_for(each.first) <= day <= day_for(each.last))
}

// In which weeks something that's weekly takes place.
pub type Dates = all_but(List<DaysOff>) | only(List<Int>)

pub fn Dates.has(self, day: Int) -> Bool {
  match self {
    :all_but(days_off) => not is_off(days_off, day)
    :only(days) => days.has(day)
  }
}
