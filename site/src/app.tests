import test_tabs { BrowserTab, css, open_tab }
import ./town/points { points }

with test_tabs

test "the plan shows the town's streets by name" {
  tab = open_tab("/")
  expect tab.count(css(".street")) == 23
  expect tab.has_text(css("#plan"), "Tanner's Cut")
}

// She cycles home from work in 1,610 m, by Mill Lane (250), Station Road (400), the bridge (260)
// and Tanner's Cut (350 + 350). Mill Flowers swaps Station Road for 250 + 260, Night Owl swaps it
// for 260 + 260, and Marigold Grocer swaps 350 of the Cut for 250 + 260.
test "the example week shortlists the three smallest detours" {
  tab = open_tab("/")
  expect tab.texts(css(".offer .name")) == ["Mill Flowers", "Night Owl", "Marigold Grocer"]
  expect tab.texts(css(".offer .detour")) == ["+110 m", "+120 m", "+160 m"]
  expect tab.texts(css(".offer .carry"))
    == ["1.22 km", "1.22 km", "610 m"].map(far => "Carry the box up to {far}")
  expect tab.texts(css(".offer .when"))
    == ["Work", "Work", "Choir", "Work"].map(trip => "On the way back from {trip}")
  expect tab.is_visible("9 of 12 points work whichever day it comes.")
}

test "the nearest shop is shown to be closed whenever she'd get there" {
  tab = open_tab("/")
  expect tab.texts(css(".nearest > *"))
    == ["Nearest to home, 250 m away", "Post Office", "Closed whenever you'd get there"]
}

test "the nearest point's card gives its reason, or else its place" {
  tab = open_tab("/")
  tab.type("Home", "Baker's Row & School Lane")
  expect tab.texts(css(".nearest > *")) == [
    "Nearest to home, 0 m away",
    "Tanner's Lockers",
    "Your parcel fits none of its compartments",
  ]
  tab.click("Book")
  expect tab.texts(css(".nearest > *")).last() == "It works too, and is number 1 by detour"
  tab.click(css(".nearest"))
  expect tab.texts(css(".hours")) == List.filled(7, Text("All day"))
}

test "the map draws each trip, and the way to the best point and on to home" {
  tab = open_tab("/")
  expect tab.attribute(css(".trip-line[data-hue='2']"), "points")
    == "390,1140 620,870 610,610 640,350"
  expect tab.attribute(css(".approach-line"), "points") == "1660,380 1410,360 1160,370"
  expect tab.attribute(css(".carry-line"), "points") == "1160,370 1120,630 860,620 620,870 390,1140"
  expect tab.texts(css(".caption p")).first()
    == "If it comes on Tuesday, collect it Tue 17:47, on the way back from Work."
  expect tab.texts(css(".carried")) == ["With the box, 1.22 km"]
}

test "the pins are numbered as the shortlist is, and only those that work are marked" {
  tab = open_tab("/")
  expect tab.texts(css(".pin.shortlisted .label"))
    == ["Marigold Grocer", "Night Owl", "Mill Flowers"]
  expect tab.texts(css(".pin .number")) == ["3", "2", "1"]
  expect tab.count(css(".pin.listed")) == 9
}

fn tooltip(tab: BrowserTab, point: Str) -> Text {
  tab.attribute("{point} on the map", "data-tip") else panic("a pin has a tooltip")
}

test "a pin's tooltip gives its detour, or why it's ruled out" {
  tab = open_tab("/")
  expect tooltip(tab, "Mill Flowers") == "Mill Flowers: +110 m"
  expect tooltip(tab, "Salt Hardware") == "Salt Hardware: +910 m"
  expect tooltip(tab, "Bridge Books") == "Bridge Books: Sent back uncollected if it comes on Tue"
  tab.click("Book")
  expect tooltip(tab, "Tanner's Lockers") == "Tanner's Lockers: No detour"
}

test "with no trips, every pin waits for one, and the nearest point has no card" {
  tab = open_tab("/")
  for step in ["Book", "Clear all trips"] { tab.click(step) }
  for point in points {
    expect tooltip(tab, point.name) == "{point.name}: Waiting for a trip"
  }

  expect tab.count(css(".nearest")) == 0
  expect tab.texts(css(".caption"))
    == ["Drag Home to where you live, and choose any pin to see its hours."]
}

test "choosing a point shows the route for its worst day, and one that's ruled out has none" {
  tab = open_tab("/")
  tab.click("Marigold Grocer on the map")
  expect tab.texts(css(".offer[aria-pressed=true] .name")) == ["Marigold Grocer"]
  expect tab.texts(css(".caption p")).first()
    == "If it comes on Thursday, collect it Thu 17:49, on the way back from Work."
  tab.click(css(".nearest"))
  expect tab.count(css(".carry-line")) == 0
}

test "the map says why a point is ruled out, even if a trip was being drawn" {
  tab = open_tab("/")
  tab.click("Edit Work")
  tab.click(css(".nearest"))
  expect tab.texts(css(".caption")) == ["Post Office: Closed whenever you'd get there"]
}

// A corner's tooltip is its address, which the field for adding a stop lists too.
test "whatever has a tooltip can take the focus" {
  tab = open_tab("/")
  for step in ["Station Lockers on the map", "Edit Work"] { tab.click(step) }
  expect tab.count(css("[data-tip]:not(.corner)")) > 12
  expect tab.count(css("[data-tip]:not(.corner, button, [tabindex='0'])")) == 0
}

test "the page fits a phone, where the map stays in sight while a trip is open" {
  tab = open_tab("/")
  tab.resize(360, 740)
  tab.click("Station Lockers on the map")
  expect not tab.overflows_horizontally(css("html"))
  tab.click("Add a trip")
  expect not tab.overflows_horizontally(css("html"))
  expect tab.bounding_box(css("#plan")).y >= 0.0
}

test "nothing that's done at random breaks the page" {
  set_time_limit(120s)
  open_tab("/").run_random_steps(60)
}
