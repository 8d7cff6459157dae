import ./samples { date }
import ./week { weekday_of }

expect weekday_of(day_for(date("2027-01-12"))) == :tuesday

expect ["2000-01-01", "2099-12-31"].all(text => read_date(text) is not none)

expect ["", "1999-12-31", "2100-01-01", "0202-01-12", "2027-02-29"].all(
  text => read_date(text) is none
)

test "every date has the day after the date before it, and its own weekday" {
  first = date("2000-01-01")
  for i, each in first.through(date("2099-12-31")) {
    expect day_for(each) == day_for(first) + i and date_of(day_for(each)) == each
    expect Int(weekday_of(day_for(each))) + 1 == each.weekday()
  }
}
