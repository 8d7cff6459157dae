// Page tests of how the box gets home when the trip on which she collects ends somewhere else.
import test_tabs { BrowserTab, css }
import ./rules/example { example }
import ./rules/parcel { Parcel }
import ./rules/plan { Plan }
import ./rules/samples { january }
import ./rules/trip { Stop, Trip }
import ./rules/week { TimeOfDay, clock, every_day, workdays }
import ./saved_plan { open_with }
import ./steps { choose, ranking, shortlist }

with test_tabs

// From Ferry Kiosk it's 270 m to the office. From there it's 860 m home, or else 470 m to the gym
// and 1,330 m home.
const office = Stop.at(:e5)
const gym = Stop.at(:f4)

const to_work = ride(1, "Work", [:home, office], clock(8, 30))
const by_the_gym = ride(2, "Gym", [office, gym, :home], clock(17, 45))

const from_office = "Assumes you go straight home from Ferry Street & East Quay"

fn ride(id: Int, name: Str, stops: List<Stop>, leaves: TimeOfDay) -> Trip {
  Trip { id, name, stops, days: workdays, pace: :bike, leaves, returns: none }
}

fn open_week(trips: List<Trip>, carry_limit: Int? = none) -> BrowserTab {
  open_with(Plan { ..example, trips, parcel: Parcel { ..example.parcel, carry_limit } })
}

fn advice_at(tab: BrowserTab, name: Str) -> List<Text> {
  choose(tab, name)
  tab.texts(css(".advice > *"))
}

// The advice for Ferry Kiosk, if it's to collect on the way to work the morning after each
// delivery.
fn next_mornings(carry: Str, notes: List<Text> = []) -> List<Text> {
  ["Wed", "Thu", "Fri"].flat_map(day => {
    ["Collect {day} 08:32", "During Work", "No detour, carry {carry}"] + notes
  })
}

test "a box that's collected on the way to work goes home by the gym" {
  tab = open_week([to_work, by_the_gym])
  expect tab.texts(css("li:first-child > .offer > *"))
    == ["1", "Ferry Kiosk", "No detour", "During Work", "Carry the box up to 2.07 km"]
  expect tab.texts(css(".advice > *")) == next_mornings("2.07 km")
  expect tab.texts(css(".carried")) == ["With the box, 2.07 km"]
  expect tab.attribute(css(".carry-line"), "points")
    == "980,1130 1250,1100 1460,1120 1400,870 1460,1120 1250,1100 980,1130 690,1120 390,1140"
}

test "the way home by the gym counts against her limit" {
  tab = open_week([to_work, by_the_gym], carry_limit: 1500)
  expect shortlist(tab) == ["Night Owl", "Marigold Grocer", "Mill Flowers"]
  expect tab.texts(css(".offer .detour")) == ["+140 m", "+260 m", "+620 m"]
  expect tab.texts(css(".offer .carry"))
    == ["1.22 km", "610 m", "1.22 km"].map(far => "Carry the box up to {far}")
  for name in ["Ferry Kiosk", "Salt Hardware"] {
    choose(tab, name)
    expect tab.texts(css(".verdict")) == ["You'd have to carry the box too far"]
  }
}

test "the box goes on with one trip after another" {
  to_gym = Trip { ..by_the_gym, stops: [office, gym] }
  tab = open_week([to_work, to_gym, ride(3, "Back", [gym, :home], clock(19, 15))])
  expect advice_at(tab, "Ferry Kiosk") == next_mornings("2.07 km")
}

test "she waits for a day on which the same call has a shorter carry" {
  back = Trip {
    ..ride(3, "Back", [office, :home], clock(17, 45)),
    days: [:monday, :tuesday, :thursday, :friday],
  }

  tab = open_week([to_work, Trip { ..by_the_gym, days: [:wednesday] }, back])
  expect advice_at(tab, "Ferry Kiosk") == ["Thu", "Thu", "Fri"].flat_map(day => [
    "Collect {day} 08:32",
    "During Work",
    "No detour, carry 1.13 km",
  ])
  expect tab.texts(css("li:first-child > .offer > :is(.name, .carry)"))
    == ["Ferry Kiosk", "Carry the box up to 1.13 km"]
}

test "the box waits while she's out for lunch" {
  lunch = Trip {
    ..ride(3, "Lunch", [office, :at(:f5)], clock(12)),
    pace: :walk,
    returns: clock(12, 30),
  }

  tab = open_week([to_work, by_the_gym, lunch])
  expect tab.texts(css("li:first-child > .offer > :is(.name, .carry)"))
    == ["Ferry Kiosk", "Carry the box up to 2.07 km"]
}

fn open_with_gym_on_thursday(leaves: TimeOfDay) -> BrowserTab {
  tab = open_week([
    Trip { ..to_work, days: [:wednesday] },
    Trip { ..by_the_gym, days: [:thursday], leaves },
  ])
  for day in ["Wednesday", "Thursday"] { tab.click("It might come on {day}") }
  tab
}

// If she collected on Wednesday, the box would go by the gym, which is 2.06 km.
test "a trip that sets out a minute short of 24 hours later takes the box" {
  expect advice_at(open_with_gym_on_thursday(clock(8, 29)), "Salt Hardware")
    == ["Collect Thu 08:33", "During Gym", "+520 m (3 min), carry 1.12 km"]
}

test "a trip that sets out 24 hours later takes no box, and going straight home is assumed" {
  expect advice_at(open_with_gym_on_thursday(clock(8, 30)), "Salt Hardware")
    == ["Collect Wed 08:34", "During Work", "+520 m (3 min), carry 1.12 km", from_office]
}

test "with no later trip, each day's advice says what it assumes" {
  expect advice_at(open_week([to_work]), "Ferry Kiosk")
    == next_mornings("1.13 km", notes: [from_office])
}

test "trips that never take her home are followed for a day, and then she's taken to go there" {
  trips = [
    to_work,
    Trip { ..by_the_gym, stops: [office, gym] },
    ride(3, "Back", [gym, office], clock(19, 15)),
  ]
  tab = open_week(trips.map(trip => Trip { ..trip, days: every_day }))
  expect advice_at(tab, "Ferry Kiosk") == next_mornings("2.07 km", notes: [from_office])
}

// The kiosk holds Thursday's parcel until Monday, so without Monday's ride it has to be Friday's.
test "what's assumed starts from where the box has got to, and is said only on its own day" {
  tab = open_week([
    Trip { ..to_work, days: [:wednesday, :thursday, :friday] },
    Trip { ..by_the_gym, stops: [office, gym], days: [:friday] },
    ride(3, "Back", [office, :home], clock(18)),
  ])

  expect advice_at(tab, "Ferry Kiosk")
    == next_mornings("1.13 km")[..6]
      + next_mornings("2.07 km")[6..]
      + ["Assumes you go straight home from Park Road & Guild Street"]
}

// With any days off, her trips are followed date by date, and not for one week that repeats.
test "days off that are months away change no advice, and mark no square" {
  trips = [to_work, Trip { ..by_the_gym, days: [:wednesday] }]
  parcel = Parcel { ..example.parcel, earliest: january(12) }
  tab = open_with(Plan { ..example, trips, parcel })
  for has_days_off in [false, true] {
    if has_days_off {
      tab.type("First date", "2027-06-01")
      tab.type("Last date", "2027-06-02")
      tab.click("Add days off")
    }

    expect ranking(tab)
      == ["Ferry Kiosk No detour", "Salt Hardware +520 m", "Marigold Grocer +750 m"]
    expect tab.texts(css(".offer .carry")).first() == "Carry the box up to 1.13 km"
    expect advice_at(tab, "Ferry Kiosk") == ["Thu 14", "Thu 14", "Fri 15"].flat_map(day => {
      ["Collect {day} Jan at 08:32", "During Work", "No detour, carry 1.13 km", from_office]
    })

    expect tab.count(css(".days .skipped")) == 0
    expect tab.is_visible("You skip a trip") == has_days_off
  }
}
