// Real dates, and the numbers that the rules know their days by.
import time

pub const first_year = 2000
pub const last_year = 2099

pub type Date = time.Date where first_year <= it.year <= last_year

// 1 January 1970 was a Thursday, and the rules' day 0 has to be a Monday.
const first_thursday = 3

pub fn day_for(date: time.Date) -> Int { date.day_number() + first_thursday }

pub fn date_of(day: Int) -> time.Date { time.Date.from_day_number(day - first_thursday) }
