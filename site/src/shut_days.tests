// Page tests of a parcel that's due on a day when the point is shut. Dates are in January 2027.
import test_tabs { BrowserTab, css }
import ./rules/example { example }
import ./rules/parcel { Parcel }
import ./rules/plan { Plan }
import ./rules/samples { january }
import ./rules/trip { Trip }
import ./rules/week { Weekday, clock }
import ./saved_plan { open_with }
import ./steps { add_days_off, choose, enter, ranking, verdict_on }
import ./town/corners { Corner }

with test_tabs

const on_sunday = Parcel { ..example.parcel, earliest: january(10), delivery_days: [:sunday] }

// Her only trip is a walk from home, and she starts back an hour after she leaves.
fn open_with_walk(to: Corner, day: Weekday, hour: Int, parcel: Parcel) -> BrowserTab {
  walk = Trip {
    ..example.trips[1],
    stops: [:home, :at(to)],
    days: [day],
    leaves: clock(hour),
    returns: clock(hour + 1),
  }

  open_with(Plan { ..example, trips: [walk], parcel })
}

fn rows(tab: BrowserTab) -> List<Text> { tab.texts(css(".delivery :is(strong, .shut, small)")) }

test "she isn't sent for Monday's parcel before Tuesday's van, if the shop is shut on Mondays" {
  tab = open_with_walk(:d3, :tuesday, 10, Parcel { ..example.parcel, delivery_days: [:monday] })
  expect verdict_on(tab, "Bridge Books") == "Sent back uncollected if it comes on Mon"
  expect ranking(tab) == ["Post Office +160 m", "Marigold Grocer +160 m", "Ferry Kiosk +420 m"]
  expect rows(tab)
    == ["Mon", "Shut that day, so it arrives on Tue", "No chance to collect", "Sent back after Wed"]
}

test "Sunday's parcel comes with Monday's van, and the row and the reason still say Sunday" {
  tab = open_with_walk(:b4, :monday, 9, on_sunday)
  expect ranking(tab).first() == "Post Office No detour"
  expect rows(tab) == [
    "Sun 10 Jan",
    "Shut that day, so it arrives on Mon 11 Jan",
    "Collect Mon 18 Jan at 09:03",
    "Sent back after Mon 18 Jan",
  ]

  expect tab.has_text(css(".caption"), "If it comes on Sun 10 Jan, collect it Mon 18 Jan at 09:03")
  enter(tab, "Need it by", "2027-01-15")
  expect verdict_on(tab, "Post Office") == "Too late if it comes on Sun 10 Jan"
  expect ranking(tab).first() == "Marigold Grocer +880 m"
}

test "without dates, a pickup that's over a week after the delivery day is on \"next Mon\"" {
  tab = open_with_walk(:b4, :monday, 9, Parcel { ..on_sunday, earliest: none })
  choose(tab, "Post Office")
  expect rows(tab) == [
    "Sun",
    "Shut that day, so it arrives on Mon",
    "Collect next Mon 09:03",
    "Sent back after next Mon",
  ]

  expect tab.texts(css(".days span")) == ["Mo", "Tu", "We", "Th", "Fr", "Sa", "Su", "Mo"]
}

test "a parcel is held from the day that it arrives, which is where its squares begin" {
  tab = open_with(Plan { ..example, parcel: on_sunday })
  add_days_off(tab, 11, 12)
  expect ranking(tab)[2] == "Mill Flowers +110 m"
  choose(tab, "Mill Flowers")
  expect rows(tab)[2..] == ["Collect Wed 13 Jan at 17:47", "Sent back after Wed 13 Jan"]
  expect tab.texts(css(".days span")) == ["Mo", "Tu", "We"]
  expect tab.texts(css(".days .skipped")) == ["Mo", "Tu"]
}

// Bridge Books is shut on Sundays and Mondays, and holds a parcel for one more day.
test "a late parcel waits for the door to open too, but shut days after it arrives count as held" {
  parcel = Parcel { ..example.parcel, delivery_days: [:saturday], may_be_late: true }
  tab = open_with(Plan { ..example, parcel })
  choose(tab, "Bridge Books")
  expect tab.texts(css(".shut")) == ["Shut that day, so it arrives on Tue"]
  expect tab.texts(css(".days span")) == ["Tu", "We", "Sa", "Su"]
}
