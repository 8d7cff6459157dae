// How distances, times and verdicts are put into words.
import time { month_names }
import ../rules/calendar { DaysOff, date_of, day_for, first_year, last_year }
import ../rules/hours { Opening }
import ../rules/obstacle { Obstacle }
import ../rules/parcel { Parcel }
import ../rules/size { Cuboid }
import ../rules/trip { Journey, Trip }
import ../rules/week { Weekday, day_of, minutes_a_day, time_of, weekday_of }

pub const date_range = "Dates run from {first_year} to {last_year}."

// Every distance is a whole number of tens of meters, so this rounds nothing away.
pub fn meters(length: Int) -> Text {
  if length < 1000 { "{length} m" } else { "{(F64(length) / 1000.0).to_fixed(2)} km" }
}

pub fn detour(length: Int) -> Text {
  if length == 0 { "No detour" } else { "+{meters(length)}" }
}

pub fn time(moment: Int) -> Text {
  "{(time_of(moment) / 60).zero_pad(2)}:{(time_of(moment) % 60).zero_pad(2)}"
}

// Such as "Thu 14 Jan".
pub fn date(number: Int) -> Text {
  shown = date_of(number)
  "{weekday_of(number).short} {shown.day} {month_names[shown.month - 1].first_bytes(3)}"
}

// These have their years, since they may be far from the parcel's dates.
pub fn days_off(off: DaysOff) -> Text {
  first = "{date(day_for(off.first))} {off.first.year}"
  if off.first == off.last { first } else { "{first} – {date(day_for(off.last))} {off.last.year}" }
}

pub fn delivery_day(delivery: Int, parcel: Parcel) -> Text { day(delivery, delivery, parcel) }

// Without dates, a day that's a week or more after the day of delivery is "next" something.
pub fn day(number: Int, delivery: Int, parcel: Parcel) -> Text {
  if parcel.earliest is not none { return date(number) }
  name = weekday_of(number).short
  if number - delivery >= 7 { "next {name}" } else { name }
}

pub fn day_and_time(moment: Int, delivery: Int, parcel: Parcel) -> Text {
  between = if parcel.earliest is none { " " } else { " at " }
  "{day(day_of(moment), delivery, parcel)}{between}{time(moment)}"
}

// Three or more days in a row are written as a range.
pub fn days(chosen: [Weekday]) -> Text {
  if Weekday.all.all(each => chosen.has(each)) { return "Every day" }
  var runs = List<List<Weekday>>(), is_in_run = false
  for each in Weekday.all {
    if chosen.has(each) and not is_in_run { runs.push([]) }
    is_in_run = chosen.has(each)
    if is_in_run { runs[runs.size - 1].push(each) }
  }

  runs.map(run => run_of_days(run)).join(", ")
}

fn run_of_days(run: [Weekday]) -> Text {
  if run.size < 3 { return run.map(each => Text(each.short)).join(", ") }
  "{run[0].short}–{run[run.size - 1].short}"
}

pub fn hours_on(hours: [Opening], weekday: Weekday) -> Text {
  openings = hours.filter(opening => opening.days.has(weekday))
  if openings.is_empty() { return "Closed" }
  if openings.any(opening => opening.opens == 0 and opening.closes == minutes_a_day) {
    return "All day"
  }

  openings.map(opening => "{time(opening.opens)}–{time(opening.closes)}").join(", ")
}

pub fn size(box: Cuboid) -> Text {
  "{centimeters(box.width)} × {centimeters(box.depth)} × {centimeters(box.height)} cm"
}

pub fn centimeters(millimeters: Int) -> Text {
  if millimeters % 10 == 0 { "{millimeters / 10}" } else { "{millimeters / 10}.{millimeters % 10}" }
}

pub fn trip_name(trip: Trip) -> Text {
  if trip.name.is_blank() { "Trip {trip.id}" } else { trip.name.trim() }
}

pub fn journey(made: Journey, trips: [Trip]) -> Text {
  trip = trips.first_where(each => each.id == made.trip_id) else panic("a journey has a trip")
  if trip.returns is none { return "During {trip_name(trip)}" }
  "On the way {if made.is_way_back { "back from" } else { "to" }} {trip_name(trip)}"
}

pub fn obstacle(reason: Obstacle, parcel: Parcel) -> Text {
  match reason {
    :no_trips => "Waiting for a trip"
    :no_delivery_day => "Waiting for a delivery day"
    :too_big => "Your parcel fits none of its compartments"
    :always_closed => "Closed whenever you'd get there"
    :too_far_to_carry => "You'd have to carry the box too far"
    :sent_back(missed) => "Sent back uncollected if it comes on {either(missed, parcel)}"
    :too_late(missed) => "Too late if it comes on {either(missed, parcel)}"
  }
}

fn either(options: [Int], parcel: Parcel) -> Text {
  series(options.map(each => delivery_day(each, parcel)), "or")
}

// Such as "Mon, Tue or Fri".
pub fn series(names: [Text], last_link: Str) -> Text {
  if names.size < 2 { return names.join("") }
  "{names[..names.size - 1].join(", ")} {last_link} {names[names.size - 1]}"
}
