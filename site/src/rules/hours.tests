import ./week { clock, workdays }

const post_office: List<Opening> = [
  Opening { days: workdays, opens: clock(9), closes: clock(12, 30) },
  Opening { days: workdays, opens: clock(13, 30), closes: clock(17) },
]

test "a shop is open from the minute it opens until the minute before it closes" {
  expect not is_open(post_office, clock(8, 59))
  expect is_open(post_office, clock(9))
  expect is_open(post_office, clock(16, 59))
  expect not is_open(post_office, clock(17))
}

test "a shop is closed for lunch and on the days that it's shut, in any week" {
  expect not is_open(post_office, clock(13))
  open_days = [-3, -1, 4, 5, 6, 7].filter(day => is_open(post_office, day * 1440 + clock(10)))
  expect open_days == [-3, 4, 7]
}

test "late hours run on into the next morning, and from Sunday into Monday" {
  night_shop = [Opening { days: [:sunday], opens: clock(18), closes: clock(26) }]
  expect is_open(night_shop, clock(1, 59))
  expect not is_open(night_shop, clock(2))
  expect not is_open(night_shop, 6 * 1440 + clock(1))
  expect is_open(night_shop, 6 * 1440 + clock(23))
}

test "the spans that are drawn are just the times that it's open" (
  hours: List<Opening>,
  day: Weekday,
  time: TimeOfDay,
) {
  is_drawn = open_spans(hours, Int(day)).any(((from, to)) => from <= time < to)
  expect is_drawn == is_open(hours, Int(day) * 1440 + time)
}
