// Page tests of how the box gets home when the trip on which she collects ends somewhere else.
import test_tabs { BrowserTab, css }
import ./readback { open_with }
import ./rules/plan { Plan, example }
import ./rules/point { Parcel }
import ./rules/trip { Stop, Trip }
import ./rules/week { TimeOfDay, clock, workdays }
import ./steps { shortlist }

with test_tabs

// From Ferry Kiosk it's 270 m to the office. From there it's 860 m home, or else 470 m to the gym
// and 1,330 m home.
const office = Stop.at(:e5)
const gym = Stop.at(:f4)

const to_work = ride(1, "Work", [:home, office], clock(8, 30))
const by_the_gym = ride(2, "Gym", [office, gym, :home], clock(17, 45))

fn ride(id: Int, name: Str, stops: List<Stop>, leaves: TimeOfDay) -> Trip {
  Trip { id, name, stops, days: workdays, pace: :bike, leaves, returns: none }
}

fn open_week(trips: List<Trip>, carry_limit: Int? = none) -> BrowserTab {
  open_with(Plan { ..example, trips, parcel: Parcel { ..example.parcel, carry_limit } })
}

test "a box that's collected on the way to work goes home by the gym" {
  tab = open_week([to_work, by_the_gym])
  expect tab.texts(css("li:first-child > .offer > *"))
    == ["1", "Ferry Kiosk", "No detour", "During Work", "Carry the box up to 2.07 km"]
  expect tab.texts(css(".advice > *")) == ["Wed", "Thu", "Fri"].flat_map(day => {
    ["Collect {day} 08:32", "During Work", "No detour, carry 2.07 km"]
  })

  expect tab.texts(css(".carried")) == ["With the box, 2.07 km"]
  expect tab.attribute(css(".carry-line"), "points")
    == "980,1130 1250,1100 1460,1120 1400,870 1460,1120 1250,1100 980,1130 690,1120 390,1140"
}

test "the way home by the gym counts against her limit" {
  tab = open_week([to_work, by_the_gym], carry_limit: 1500)
  expect shortlist(tab) == ["Night Owl", "Marigold Grocer", "Mill Flowers"]
  expect tab.texts(css(".offer .detour")) == ["+140 m", "+260 m", "+620 m"]
  expect tab.texts(css(".offer .carry"))
    == ["1.22 km", "610 m", "1.22 km"].map(far => "Carry the box up to {far}")
  for name in ["Ferry Kiosk", "Salt Hardware"] {
    tab.press_in("{name} on the map", "enter")
    expect tab.texts(css(".verdict")) == ["You'd have to carry the box too far"]
  }
}
