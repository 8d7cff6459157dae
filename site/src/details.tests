// Page tests of what's shown about one point.
import test_tabs { BrowserTab, css, open_tab, role, wait }
import ./steps { choose, enter }

with test_tabs

fn open_on(name: Str) -> BrowserTab {
  tab = open_tab("/")
  choose(tab, name)
  tab
}

// The grocer is 260 m into her walk back from choir, and 1,160 m into her ride back from work.
test "each delivery day has its own advice" {
  tab = open_on("Marigold Grocer")
  expect tab.texts(css(".terms"))
    == ["High Street & School Lane. Parcels are ready from 14:00, and held for 5 more days."]
  expect tab.texts(css(".advice strong"))
    == ["Collect Wed 21:03", "Collect Wed 21:03", "Collect Thu 17:49"]
  expect tab.texts(css(".cost"))
    == ["No detour, carry 610 m", "No detour, carry 610 m", "+160 m (1 min), carry 610 m"]
  expect tab.texts(css(".held small")) == ["Sun", "Mon", "Tue"].map(day => "Sent back after {day}")
}

test "the days that it's held show her chances, and the best of them" {
  tab = open_on("Mill Flowers")
  expect tab.texts(css("li:last-child .days span")) == ["Th", "Fr", "Sa"]
  expect tab.texts(css("li:last-child .days .possible")) == ["Th", "Fr"]
  expect tab.texts(css(".days .best")) == ["Tu", "We", "Th"]
}

test "choosing a delivery day shows its route" {
  tab = open_on("Marigold Grocer")
  tab.click(css("li:first-child .delivery"))
  expect tab.texts(css(".caption strong")) == ["Wed 21:03"]
  expect tab.attribute(css(".approach-line"), "points") == "640,350 610,610"
}

test "a point that fails for one day shows which" {
  tab = open_on("Bridge Books")
  expect tab.texts(css(".verdict")) == ["Sent back uncollected if it comes on Tue"]
  expect tab.texts(css(".advice strong"))
    == ["No chance to collect", "Collect Thu 17:48", "Collect Thu 17:48"]
}

// Tuesday fails however far she'd carry it. On the other days, home is 700 m from the door.
test "the verdict names every day on which she has no chance, even for her limit" {
  tab = open_on("Bridge Books")
  tab.type("I'll carry it", "up to 500 m")
  expect tab.texts(css(".advice strong")) == List.filled(3, Text("No chance to collect"))
  expect tab.texts(css(".verdict")) == ["Sent back uncollected if it comes on Tue, Wed or Thu"]
}

// From work it's 1,520 m, which is just over six minutes by bike.
test "the chart shows the hours, and that she's never there during them" {
  tab = open_on("Post Office")
  expect tab.texts(css(".hours"))[4..] == ["09:00–12:30, 13:30–17:30", "09:00–12:30", "Closed"]
  expect tab.count(css(".call")) == 14 and tab.count(css(".call.closed")) == 14
  expect tab.attribute(css("[data-day=monday] .call:last-child"), "aria-label")
    == "17:51, closed. On the way back from Work."
  expect tab.has_text(css(".verdict"), "Closed whenever you'd get there")
}

test "the keyboard can find out when she'd be at the door" {
  tab = open_on("Mill Flowers")
  tab.focus(css("li:last-child .delivery"))
  tab.press("tab")
  wait(1s)
  expect tab.texts(role(:tooltip)) == ["08:04, closed. On the way to Work."]
}

test "the chart carries late hours over into the next morning" {
  tab = open_on("Night Owl")
  expect tab.texts(css(".hours")).first() == "16:00–02:00"
  expect tab.count(css("[data-day=monday] .span")) == 2
  expect tab.count(css(".call:not(.closed)")) == 5 + 2
}

test "the chart's dots and bars are at their times of day" {
  tab = open_on("Mill Flowers")
  track = tab.bounding_box(css("[data-day=monday]"))
  bar = tab.bounding_box(css("[data-day=monday] .span"))
  dot = tab.bounding_box(css("[data-day=monday] .call:last-child"))
  hours =
    [bar.x, bar.x + bar.width, dot.x + dot.width / 2.0].map(x => (x - track.x) / track.width * 24.0)
  expect hours.map(hour => hour.to_fixed(1)) == ["9.0", "18.0", "17.8"]
}

test "a locker shows which compartments take the box, and how it's turned" {
  tab = open_on("Park Lockers")
  expect tab.texts(css(".compartment strong")) == ["Fits medium", "Fits tall"]
  tab.click("Poster")
  expect tab.texts(css(".compartment strong")) == ["Won't fit medium", "Fits tall"]
  expect tab.attribute(css(".box .front"), "points") == "0,0 90,0 90,-900 0,-900"
}

test "a locker that's too small gives no advice on collecting" {
  tab = open_on("Tanner's Lockers")
  expect tab.texts(css(".verdict")) == ["Your parcel fits none of its compartments"]
  expect tab.count(css(".delivery")) == 0 and tab.count(css(".box")) == 0
}

// From Wednesday on, the grocer still has it for Monday's choir. That's no detour, but the box goes
// 260 m on to choir and 870 m home.
test "a card gives the longest carry, and the map gives that of the day it shows" {
  tab = open_tab("/")
  for step in ["Edit Choir", "I go on Monday", "I go on Wednesday", "I come back the same way"] {
    tab.click(step)
  }

  tab.click(css(".offer .name", text: "Marigold Grocer"))
  expect tab.texts(css(".offer .carry")).last() == "Carry the box up to 1.13 km"
  expect tab.texts(css(".carried")) == ["With the box, 610 m"]
}

test "a call after midnight is shown on the day that she's at the door" {
  tab = open_on("Tanner's Lockers")
  for step in ["Book", "Edit Work", "Delete trip", "Edit Choir"] { tab.click(step) }
  enter(tab, "Start back at", "01:00")
  expect tab.attribute(css("[data-day=thursday] .call"), "aria-label")
    == "01:06, open. On the way back from Choir."
  expect tab.texts(css(".advice strong"))
    == ["Collect Thu 01:06", "Collect Thu 01:06", "No chance to collect"]
  expect tab.texts(css(".days .best")) == ["Th", "Th"]
}

test "the way to a point goes by the stops that come before it" {
  tab = open_on("Marigold Grocer")
  tab.click("Edit Choir")
  tab.click(css("[data-corner=a3]"))
  tab.click(css("li:first-child .delivery"))
  expect tab.attribute(css(".approach-line"), "points") == "100,650 350,630 610,610 640,350 610,610"
  expect tab.attribute(css(".carry-line"), "points") == "610,610 620,870 390,1140"
}
