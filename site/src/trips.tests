// Page tests of the list of trips, and of a trip's fields.
import test_tabs { css, open_tab }
import ./steps { enter, shortlist }

with test_tabs

test "each trip is listed with its length and its times" {
  tab = open_tab("/")
  expect tab.texts(css(".trip .length")) == ["1.61 km", "870 m", "1.29 km"]
  expect tab.texts(css(".trip small")) == [
    "Mon–Fri at 08:00, starts back at 17:45",
    "Wed at 19:00, starts back at 21:00",
    "Sun at 10:30, starts back at 12:30",
  ]
}

// Mill Flowers is 500 m from work, which is two minutes by bike, and closes at 18:00.
test "leaving work a minute later loses the shop that closes as she gets there" {
  tab = open_tab("/")
  tab.click("Edit Work")
  enter(tab, "Start back at", "17:57")
  expect shortlist(tab).first() == "Mill Flowers"
  enter(tab, "Start back at", "17:58")
  expect shortlist(tab).first() == "Night Owl"
}

test "on foot, she gets there later" {
  tab = open_tab("/")
  tab.click("Edit Work")
  tab.type("Going", "On foot")
  tab.click("Done")
  expect tab.texts(css(".caption strong")) == ["Tue 17:51"]
  expect tab.is_focused("Edit Work")
}

test "a time that's left blank changes nothing" {
  tab = open_tab("/")
  tab.click("Edit Work")
  enter(tab, "Leave at", "")
  tab.click("Done")
  expect tab.texts(css(".trip small")).first() == "Mon–Fri at 08:00, starts back at 17:45"
}

test "a way back that's overnight, too early or not made is explained" {
  tab = open_tab("/")
  tab.click("Edit Choir")
  enter(tab, "Start back at", "01:00")
  expect tab.texts(css(".note")) == ["You start back the next day."]
  enter(tab, "Start back at", "19:05")
  expect tab.texts(css(".note")) == ["You only get there at 19:11, so you start back then."]
  tab.click("I come back the same way")
  expect tab.count(css(".note")) == 0 and tab.texts(css(".open small")) == ["Wed at 19:00"]
}

test "a trip with no day isn't counted, and says so" {
  tab = open_tab("/")
  tab.click("Edit Choir")
  tab.click("I go on Wednesday")
  expect tab.texts(css(".open small")) == ["Not counted until it has a day"]
  expect tab.texts(css(".offer .when")).all(when => when == "On the way back from Work")
}

test "a name that's typed goes to its own trip, though another is opened at once" {
  tab = open_tab("/")
  tab.click("Edit Work")
  tab.type("Name", " Office ")
  tab.click("Edit Park")
  expect tab.texts(css(".trip strong")) == ["Office", "Choir", "Park"]
  expect tab.value("Name") == "Park"
}

test "a deleted trip comes back with Undo, and undoing a new trip closes it" {
  tab = open_tab("/")
  tab.click("Edit Work")
  tab.click("Delete trip")
  expect tab.texts(css(".trip strong")) == ["Choir", "Park"]
  tab.click("Undo")
  tab.click("Add a trip")
  expect tab.texts(css(".trip strong")) == ["Work", "Choir", "Park", "Trip 4"]
  expect tab.texts(css(".open small")) == ["Not counted until it goes somewhere"]
  tab.click("Undo")
  expect tab.count(css(".trip-form")) == 0 and shortlist(tab).first() == "Mill Flowers"
}

test "with no trips the page asks for one, and can show the example again" {
  tab = open_tab("/")
  tab.click("Clear all trips")
  expect shortlist(tab).is_empty()
    and tab.is_visible("Mark a weekly trip to see what's on your way.")
  tab.click("Show the example")
  expect shortlist(tab).size == 3
}

test "showing the example's trips leaves her home and her parcel alone" {
  tab = open_tab("/")
  tab.type("Home", "High Street & Guild Street")
  for step in ["Poster", "Clear all trips", "Show the example"] { tab.click(step) }
  expect (tab.value("Home"), tab.value("Length in cm")) == ("f3", "90")
  expect tab.texts(css(".trip strong")) == ["Work", "Choir", "Park"]
}

test "trips follow when home is moved" {
  tab = open_tab("/")
  tab.type("Home", "High Street & Guild Street")
  expect tab.texts(css(".trip .length")).first() == "510 m"
  expect tab.texts(css(".nearest > *"))
    == ["Nearest to home, 0 m away", "Night Owl", "It works too, and is number 1 by detour"]
}
