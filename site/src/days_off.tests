// Page tests of the list of days off. Dates are in January 2027.
import test_tabs { BrowserTab, css, open_tab, role }
import ./rules/example { example }
import ./rules/plan { Plan }
import ./rules/trip { Trip }
import ./saved_plan { expect_saved, open_with_text, save_unheard, saved_text }
import ./steps { add_days_off, shortlist }

with test_tabs

fn listed(tab: BrowserTab) -> List<Text> { tab.texts(css(".days-off li :is(strong, span)")) }

const work_off: List<Text> = ["Work", "Thu 14 Jan 2027 – Fri 15 Jan 2027"]
const all_off: List<Text> = ["All trips", "Wed 20 Jan 2027"]

fn open_with_days_off() -> BrowserTab {
  tab = open_tab("/")
  add_days_off(tab, 20, 20)
  add_days_off(tab, 14, 15, trip: "Work")
  tab
}

test "days off are listed by date, may overlap, and are removed one at a time" {
  tab = open_with_days_off()
  expect listed(tab) == work_off + all_off and tab.value("First date") == ""
  add_days_off(tab, 20, 20)
  expect listed(tab) == work_off + all_off + all_off
  tab.click(css(".days-off li:last-child button"))
  expect listed(tab) == work_off + all_off
  tab.click("Remove days off for Work, Thu 14 Jan 2027 – Fri 15 Jan 2027")
  expect listed(tab) == all_off
}

test "a trip's days off go with it, aren't taken on by a new trip, and come back with Undo" {
  tab = open_with_days_off()
  for step in ["Edit Work", "Delete trip", "Add a trip"] { tab.click(step) }
  expect listed(tab) == all_off and tab.value("For") == ""
  for step in ["Undo", "Undo"] { tab.click(step) }
  expect listed(tab) == work_off + all_off
  tab.reload()
  expect listed(tab) == work_off + all_off and tab.count("Edit Work") == 1
}

test "clearing the trips leaves the days off for all of them, and the example brings none back" {
  tab = open_with_days_off()
  tab.click("Clear all trips")
  expect listed(tab) == all_off
  tab.click("Show the example")
  expect listed(tab) == all_off
}

test "days off that make no sense are refused, and leave nothing to undo" {
  tab = open_tab("/")
  (first, last, message) = each(
    ("2027-01-17", "2027-01-14", "Days off can't end before they begin."),
    ("1999-12-31", "2027-01-14", "Dates run from 2000 to 2099."),
    ("2027-01-14", "2100-01-01", "Dates run from 2000 to 2099."),
    ("2027-01-14", "", "Give a first and a last date. For one day, they're the same."),
  )

  tab.type("First date", first)
  tab.type("Last date", last)
  tab.click("Add days off")
  expect tab.texts(role(:alert)) == [message]
  expect listed(tab).is_empty() and tab.is_disabled("Undo") and saved_text(tab) is none
  add_days_off(tab, 20, 20)
  expect listed(tab) == all_off and tab.count(role(:alert)) == 0
}

test "a date that was whole, and is now half typed, isn't added" {
  tab = open_tab("/")
  for field in ["First date", "Last date"] { tab.type(field, "2027-01-14") }
  tab.press("backspace")
  tab.click("Add days off")
  expect listed(tab).is_empty() and tab.is_disabled("Undo")
}

test "two tabs keep each other's days off" {
  (first, second) = (open_tab("/"), open_tab("/"))
  add_days_off(first, 20, 20)
  add_days_off(second, 14, 15, trip: "Work")
  expect listed(first) == work_off + all_off and first.is_disabled("Undo")
}

test "days off aren't given to a trip that a missed save has put in the chosen one's place" {
  tab = open_tab("/")
  theirs = Plan { ..example, trips: [Trip { ..example.trips[1], id: 1 }] }
  save_unheard(tab, theirs)
  add_days_off(tab, 14, 15, trip: "Work")
  expect_saved(tab, theirs)
  expect tab.count(css(".trip")) == 1
}

test "a plan that was saved before there were dates opens as it did" {
  saved = `{"home":"b5","trips":[{"id":1,"name":"Office","stops":["home",{"at":"g2"}],`
    + `"days":["monday","tuesday","wednesday","thursday","friday"],"pace":"bike","leaves":480,`
    + `"returns":1065}],"parcel":{"size":{"width":450,"height":180,"depth":300},`
    + `"delivery_days":["tuesday"]}}`

  tab = open_with_text(saved)
  expect shortlist(tab) == ["Mill Flowers", "Night Owl", "Marigold Grocer"]
  expect tab.texts(css(".trip strong")) == ["Office"] and tab.count(role(:alert)) == 0
  expect listed(tab).is_empty() and tab.texts(css(".comes strong")) == ["Tue"]
  expect not tab.is_checked("It may be a day late")
}
