import ../rules/calendar { day_for }
import ../rules/samples { january, shoebox }

expect [0, 990, 1000, 1220].map(meters) == ["0 m", "990 m", "1.00 km", "1.22 km"]
expect detour(0) == "No detour" and detour(110) == "+110 m"
expect time(1440 + 65) == "01:05" and time(-1) == "23:59"
expect day_and_time(7 * 1440 + 600, 1, shoebox) == "Mon 10:00"
expect day_and_time(8 * 1440 + 600, 1, shoebox) == "next Tue 10:00"
expect days([:sunday, :monday, :tuesday, :wednesday, :saturday]) == "Mon–Wed, Sat, Sun"
expect days(Weekday.all) == "Every day" and days([]) == ""
expect size(Cuboid { width: 455, height: 180, depth: 300 }) == "45.5 × 30 × 18 cm"
expect obstacle(:sent_back([0]), shoebox) == "Sent back uncollected if it comes on Mon"

expect obstacle(:sent_back([0, 1, 4]), shoebox)
  == "Sent back uncollected if it comes on Mon, Tue or Fri"

test "with an earliest date, every day is a date, and none is \"next\" anything" {
  parcel = Parcel { ..shoebox, earliest: january(27) }
  expect day_and_time((day_for(january(28)) + 7) * 1440 + 600, parcel.due_on(:thursday), parcel)
    == "Thu 4 Feb at 10:00"
  missed = [Weekday.wednesday, :sunday, :tuesday].map(weekday => parcel.due_on(weekday))
  expect obstacle(:sent_back(missed), parcel)
    == "Sent back uncollected if it comes on Wed 27 Jan, Sun 31 Jan or Tue 2 Feb"
}
