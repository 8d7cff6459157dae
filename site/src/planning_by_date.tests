// Page tests of planning by dates. Unless a test says otherwise, it's the example week, and the
// earliest date is Tuesday 12 January 2027.
import test_tabs { BrowserTab, css }
import ./rules/example { example }
import ./rules/parcel { Parcel }
import ./rules/plan { Plan }
import ./rules/samples { date, january }
import ./rules/trip { Trip }
import ./rules/week { clock }
import ./saved_plan { open_with }
import ./steps { add_days_off, choose, enter, ranking, verdict_on }

with test_tabs

const dated = Parcel { ..example.parcel, earliest: january(12) }

fn open_for(parcel: Parcel) -> BrowserTab { open_with(Plan { ..example, parcel }) }

test "an earliest date gives the same shortlist, with a date for each day" {
  tab = open_for(dated)
  expect ranking(tab) == ["Mill Flowers +110 m", "Night Owl +120 m", "Marigold Grocer +160 m"]
  expect tab.texts(css("li:last-child > .delivery :is(strong, small)"))
    == ["Thu 14 Jan", "Collect Thu 14 Jan at 17:47", "Sent back after Sat 16 Jan"]
  expect tab.texts(css(".caption p")).first()
    == "If it comes on Tue 12 Jan, collect it Tue 12 Jan at 17:47, on the way back from Work."
  choose(tab, "Bridge Books")
  expect tab.texts(css(".caption"))
    == ["Bridge Books: Sent back uncollected if it comes on Tue 12 Jan"]
}

test "delivery days are in date order, even over the end of a year" {
  tab = open_for(Parcel {
    ..dated,
    earliest: date("2027-12-30"),
    delivery_days: [:monday, :friday, :saturday],
  })

  expect ranking(tab).first() == "Marigold Grocer No detour"
  expect tab.texts(css(".comes strong")) == ["Fri 31 Dec", "Sat 1 Jan", "Mon 3 Jan"]
  expect tab.texts(css(".advice strong")) == List.filled(3, Text("Collect Wed 5 Jan at 21:03"))
}

test "a row stays chosen, and keeps the focus, when its day moves to another week" {
  tab = open_for(dated)
  enter(tab, "Earliest date", "2027-01-19")
  tab.press_in(css("li:last-child > .delivery"), "enter")
  tab.press("ctrl+z")
  expect tab.texts(css(".delivery[aria-pressed=true] .comes strong")) == ["Thu 14 Jan"]
  expect tab.is_focused(css("li:last-child > .delivery"))
}

test "a day that's a week after delivery has its date, and isn't \"next\" anything" {
  tab = open_for(dated)
  choose(tab, "Hill Pharmacy")
  expect tab.texts(css(".held small")).last() == "Sent back after Thu 21 Jan"
  expect not tab.has_text(css("main"), "next ")
}

test "with dates, the hours chart says that it shows her usual week" {
  note = "This chart shows your usual week, without dates or days off."
  expect not open_for(example.parcel).is_visible(note)
  expect open_for(dated).is_visible(note)
}

test "only the chances by the date that she needs it count" {
  tab = open_for(Parcel { ..dated, delivery_days: [:tuesday] })
  expect ranking(tab).first() == "Marigold Grocer No detour"
  expect tab.texts(css(".advice strong")) == ["Collect Wed 13 Jan at 21:03"]
  enter(tab, "Need it by", "2027-01-12")
  expect ranking(tab)[2] == "Marigold Grocer +160 m"
  choose(tab, "Marigold Grocer")
  expect tab.texts(css(".advice strong")) == ["Collect Tue 12 Jan at 17:49"]
  expect tab.texts(css(".days .possible")) == ["Tu"]
  expect verdict_on(tab, "Ferry Kiosk") == "Too late if it comes on Tue 12 Jan"
  expect tab.texts(css(".advice strong")) == ["No chance to collect in time"]
  enter(tab, "Need it by", "2027-01-11")
  expect ranking(tab).is_empty() and tab.count(css(".pin.listed")) == 0
  expect tab.has_text(css(".summary"), "No point is sure to work. Try a later “Need it by”, ")
}

test "the other reasons come before \"too late\", as if there were no \"Need it by\"" {
  tab = open_for(Parcel { ..dated, needed_by: january(12), carry_limit: 750 })
  expect verdict_on(tab, "Bridge Books") == "Sent back uncollected if it comes on Tue 12 Jan"
  expect verdict_on(tab, "Mill Flowers") == "You'd have to carry the box too far"
  expect verdict_on(tab, "Marigold Grocer") == "Too late if it comes on Wed 13 Jan or Thu 14 Jan"
}

test "without an earliest date, \"Need it by\" is kept but not counted, and the shortlist says so" {
  tab = open_for(Parcel { ..dated, needed_by: january(11) })
  expect ranking(tab).is_empty() and tab.count(css(".uncounted")) == 0
  tab.click("Clear Earliest date")
  expect ranking(tab).size == 3 and tab.value("Need it by") == "2027-01-11"
  expect tab.texts(css(".shortlist .uncounted"))
    == ["“Need it by” isn't being counted, because the parcel has no earliest date."]
}

const away: List<Text> = ["Marigold Grocer +160 m", "Hill Pharmacy +800 m", "Salt Hardware +910 m"]

test "while she's away, only the points that hold a parcel until she's back are listed" {
  tab = open_for(dated)
  add_days_off(tab, 14, 17)
  expect ranking(tab) == away and tab.is_visible("3 of 12 points work whichever day it comes.")
  expect tab.texts(css(".advice strong")).last() == "Collect Mon 18 Jan at 17:49"
  expect verdict_on(tab, "Mill Flowers") == "Sent back uncollected if it comes on Thu 14 Jan"
  expect verdict_on(tab, "Ferry Kiosk") == "Sent back uncollected if it comes on Wed 13 Jan"
  tab.type("Earliest date", "")
  expect ranking(tab) == ["Mill Flowers +110 m", "Night Owl +120 m", "Marigold Grocer +160 m"]
  expect tab.texts(css(".shortlist .uncounted"))
    == ["Your days off aren't being counted, because the parcel has no earliest date."]
  expect tab.count(css(".skipped")) == 0
  tab.click("Undo")
  expect ranking(tab) == away and tab.count(css(".uncounted")) == 0
}

// She has no trip on Saturdays, so there's none to skip.
test "the squares mark the held days on which she skips a trip, even if she makes another" {
  tab = open_for(Parcel { ..dated, delivery_days: [:wednesday] })
  add_days_off(tab, 14, 17)
  add_days_off(tab, 13, 13, trip: "Work")
  choose(tab, "Marigold Grocer")
  expect tab.texts(css(".days .skipped")) == ["We", "Th", "Fr", "Su"]
  expect tab.texts(css(".days .best")) == ["We"] and tab.is_visible("You skip a trip")
  expect tab.has_text(
    css(".held"),
    "You skip a trip on Wed 13 Jan, Thu 14 Jan, Fri 15 Jan, Sun 17 Jan.",
  )
}

test "with Work off she collects on her other trips, and the ranking follows her date" {
  tab = open_for(dated)
  add_days_off(tab, 14, 15, trip: "Work")
  expect ranking(tab) == ["Marigold Grocer +160 m", "Ferry Kiosk +390 m", "Park Lockers +500 m"]
  enter(tab, "Need it by", "2027-01-17")
  expect ranking(tab) == ["Ferry Kiosk +390 m", "Park Lockers +500 m", "Marigold Grocer +750 m"]
  choose(tab, "Marigold Grocer")
  expect tab.texts(css(".advice strong")).last() == "Collect Sun 17 Jan at 12:47"
  expect verdict_on(tab, "Salt Hardware") == "Too late if it comes on Wed 13 Jan or Thu 14 Jan"
  expect verdict_on(tab, "Mill Flowers") == "Sent back uncollected if it comes on Thu 14 Jan"
  tab.click("Clear Earliest date")
  expect tab.has_text(css(".uncounted"), "Your days off and “Need it by” aren't being counted")
}

test "a trip that's off takes no waiting box" {
  work = Trip { ..example.trips[0], stops: [:home, :at(:e5)], leaves: clock(8, 30), returns: none }
  gym = Trip {
    ..work,
    id: 2,
    name: "Gym",
    stops: [:at(:e5), :at(:f4), :home],
    leaves: clock(17, 45),
  }

  tab = open_with(Plan { ..example, trips: [work, gym], parcel: dated })
  add_days_off(tab, 14, 14, trip: "Gym")
  choose(tab, "Ferry Kiosk")
  on_thursday: List<Text> = [
    "Collect Thu 14 Jan at 08:32",
    "During Work",
    "No detour, carry 1.13 km",
    "Assumes you go straight home from Ferry Street & East Quay",
  ]

  expect tab.texts(css(".advice > *"))
    == on_thursday
      + on_thursday
      + ["Collect Fri 15 Jan at 08:32", "During Work", "No detour, carry 2.07 km"]
}

test "a night shift is made in full or not at all, by the date on which she leaves" {
  night = Trip {
    ..example.trips[0],
    stops: [:home, :at(:e5)],
    days: [:wednesday],
    leaves: clock(22),
    returns: clock(7, 30),
  }

  parcel = Parcel { ..dated, delivery_days: [:wednesday] }
  tab = open_with(Plan { ..example, trips: [night], parcel })
  add_days_off(tab, 14, 14)
  choose(tab, "Ferry Kiosk")
  expect tab.texts(css(".advice strong")) == ["Collect Thu 14 Jan at 07:31"]
  enter(tab, "Need it by", "2027-01-13")
  expect verdict_on(tab, "Ferry Kiosk") == "Too late if it comes on Wed 13 Jan"
  tab.click(css(".days-off li button"))
  add_days_off(tab, 13, 13)
  expect verdict_on(tab, "Ferry Kiosk") == "Sent back uncollected if it comes on Wed 13 Jan"
}

test "with every trip off for a century, she isn't asked for one, and the chart is as usual" {
  tab = open_for(dated)
  tab.type("First date", "2000-01-01")
  tab.type("Last date", "2099-12-31")
  tab.click("Add days off")
  expect tab.has_text(css(".summary"), "No point is sure to work.")
  expect verdict_on(tab, "Mill Flowers")
    == "Sent back uncollected if it comes on Tue 12 Jan, Wed 13 Jan or Thu 14 Jan"
  expect verdict_on(tab, "Post Office") == "Closed whenever you'd get there"
  expect tab.count(css(".call")) == 14
}
