// Page tests of entering the parcel's dates, a key at a time as the browser takes them.
import test_tabs { BrowserTab, css, open_tab, role }
import ./rules/calendar { Date, DaysOff }
import ./rules/example { example }
import ./rules/parcel { Parcel }
import ./rules/plan { Plan }
import ./rules/samples { january }
import ./saved_plan { open_with, saved_text }
import ./steps { shortlist }

with test_tabs

const field = "Earliest date"

fn open_dated() -> BrowserTab {
  open_with(Plan { ..example, parcel: Parcel { ..example.parcel, earliest: january(12) } })
}

fn first_delivery(tab: BrowserTab) -> Text { tab.texts(css(".comes strong"))[0] }

// The field has the month, the day and then the year.
fn press_keys(tab: BrowserTab, keys: Str) {
  tab.focus(field)
  for key in keys.words() { tab.press(key) }
}

test "a date counts as soon as it's whole, and is saved, shared and undone" {
  (tab, other) = (open_tab("/"), open_tab("/"))
  tab.type(field, "2027-01-13")
  expect first_delivery(tab) == "Wed 13 Jan" and other.value(field) == "2027-01-13"
  other.reload()
  expect first_delivery(other) == "Wed 13 Jan"
  tab.click("Undo")
  expect (tab.value(field), first_delivery(tab)) == ("", "Tue") and tab.is_disabled("Undo")
}

test "the 2nd counts on the way to the 20th, but Undo goes back past it" {
  tab = open_dated()
  press_keys(tab, "0 1 2")
  expect tab.value(field) == "2027-01-02" and first_delivery(tab) == "Tue 5 Jan"
  tab.press("0")
  expect first_delivery(tab) == "Wed 20 Jan"
  if each(true, false) { tab.press("enter") } else { tab.focus("Book") }
  expect first_delivery(tab) == "Wed 20 Jan"
  tab.click("Undo")
  expect tab.value(field) == "2027-01-12" and tab.is_disabled("Undo")
}

test "a date that comes with no key, as one from the calendar does, counts at once" {
  tab = open_dated()
  press_keys(tab, "0 1 2 0")
  tab.fire_event(field, "input")
  expect first_delivery(tab) == "Wed 20 Jan"
}

test "a date outside 2000 to 2099 is refused, and no part of it is ever saved" {
  tab = open_dated()
  saved = saved_text(tab)
  always(
    () => saved_text(tab) == saved,
    () => {
      tab.type(field, each("1999-12-31", "2100-02-03"))
      expect tab.texts(role(:alert)) == ["Dates run from 2000 to 2099. Nothing has changed."]
      tab.focus("Book")
    },
  )

  expect tab.value(field) == "2027-01-12" and tab.is_disabled("Undo")
  tab.type(field, "2000-01-01")
  expect first_delivery(tab) == "Tue 4 Jan" and tab.count(role(:alert)) == 0
  tab.focus("Book")
  tab.type(field, "2099-12-31")
  expect tab.texts(css(".comes strong")) == ["Thu 31 Dec", "Tue 5 Jan", "Wed 6 Jan"]
}

test "a half-typed date changes nothing, and goes when she leaves" {
  (tab, before) = if each(true, false) { (open_dated(), "2027-01-12") } else { (open_tab("/"), "") }
  press_keys(tab, each("0 2 backspace", "0 2 1 4 2 0"))
  tab.focus("Book")
  expect tab.is_disabled("Undo") and tab.is_focused("Book")
  expect tab.value(field) == before and tab.count(css("#earliest:invalid")) == 0
  expect tab.count(css(".parcel [role=alert]")) == 1
}

// The browser makes that the year 1, and only says so as she leaves.
test "a date that's left with a year of 0 is refused" {
  tab = open_tab("/")
  press_keys(tab, "0 5 2 1 0")
  tab.focus("Book")
  expect tab.texts(role(:alert)) == ["Dates run from 2000 to 2099. Nothing has changed."]
  expect tab.value(field) == "" and tab.is_disabled("Undo")
}

test "a date is cleared by emptying the field, or by its button" {
  tab = open_dated()
  if each(true, false) { tab.type(field, "") } else { tab.click("Clear Earliest date") }
  expect (tab.value(field), first_delivery(tab)) == ("", "Tue")
  tab.click("Undo")
  expect tab.value(field) == "2027-01-12" and tab.is_disabled("Undo")
}

test "a date that's being typed gives way to another tab's, and can't undo it" {
  (tab, other) = (open_dated(), open_tab("/"))
  press_keys(tab, "0 2")
  other.type(field, "2027-03-09")
  tab.focus("Book")
  expect tab.value(field) == "2027-03-09" and first_delivery(other) == "Tue 9 Mar"
}

// It may be late, and she's away from the 15th to the 17th, so the shortlist depends on the date.
fn open_away(earliest: Date?) -> BrowserTab {
  open_with(Plan {
    ..example,
    parcel: Parcel { ..example.parcel, earliest, may_be_late: true },
    days_off: [DaysOff { first: january(15), last: january(17) }],
  })
}

fn expect_the_12th(tab: BrowserTab) {
  expect tab.value(field) == "2027-01-12" and first_delivery(tab) == "Tue 12 Jan"
  expect shortlist(tab) == ["Night Owl", "Marigold Grocer", "Station Lockers"]
}

fn pick_a_week_on(tab: BrowserTab) { press_keys(tab, "f4 down enter") }

test "a year that's corrected straight away counts, and the typing is one step for Undo" {
  tab = open_away(none)
  press_keys(tab, "0 1 1 2 2 0 2 6 2 0 2 7")
  expect_the_12th(tab)
  tab.click("Undo")
  expect tab.value(field) == "" and tab.is_disabled("Undo")
}

test "a typed day, or one from a calendar that F4 opened, counts and lasts through a reload" {
  tab = open_away(january(5))
  if each(true, false) { pick_a_week_on(tab) } else { press_keys(tab, "0 1 1 2") }
  expect_the_12th(tab)
  tab.reload()
  expect_the_12th(tab)
}

test "a leap day counts, though there's none in some of the years on the way" {
  tab = open_tab("/")
  press_keys(tab, "0 2 2 9 2 0 2 8")
  expect tab.texts(css(".comes strong")) == ["Tue 29 Feb", "Wed 1 Mar", "Thu 2 Mar"]
}

test "a refused date takes back those that she passed through, and leaves nothing to undo" {
  tab = open_dated()
  press_keys(tab, "1 2 3 1")
  expect first_delivery(tab) == "Tue 4 Jan"
  press_keys(tab, "1 9 9 9")
  expect first_delivery(tab) == "Tue 12 Jan"
  expect tab.texts(role(:alert)) == ["Dates run from 2000 to 2099. Nothing has changed."]
  tab.focus("Book")
  expect tab.value(field) == "2027-01-12" and first_delivery(tab) == "Tue 12 Jan"
  expect tab.count(role(:alert)) == 1 and tab.is_disabled("Undo")
}

test "a date that she picked, or left the field with, isn't lost to the next typing or its Undo" {
  tab = open_away(january(5))
  if each(true, false) {
    pick_a_week_on(tab)
  } else {
    press_keys(tab, "0 1 1 2")
    tab.focus("Book")
  }

  press_keys(tab, "backspace")
  expect first_delivery(tab) == "Tue 12 Jan"
  press_keys(tab, "0 2")
  expect first_delivery(tab) == "Tue 16 Feb"
  tab.click("Undo")
  expect_the_12th(tab)
  tab.click("Undo")
  expect tab.value(field) == "2027-01-05" and tab.is_disabled("Undo")
}

test "each time that she leaves a date field, its step for Undo ends" {
  tab = open_dated()
  for keys in ["0 1 1 9", "0 1 2 6"] {
    press_keys(tab, keys)
    tab.click(css("h1"))
  }

  tab.click("Undo")
  expect tab.value(field) == "2027-01-19"
  tab.click("Undo")
  expect tab.value(field) == "2027-01-12"
  tab.press("ctrl+shift+z")
  expect tab.value(field) == "2027-01-19"
}

test "a half-typed \"Need it by\" is put back with a warning, which goes when she clears the date" {
  parcel = Parcel { ..example.parcel, earliest: january(12), needed_by: january(14) }
  tab = open_with(Plan { ..example, parcel })
  expect tab.count(css(".pin.listed")) == 7
  tab.press_in("Need it by", "backspace")
  tab.click(css("h1"))
  expect tab.texts(role(:alert)) == ["That date wasn't finished, so nothing has changed."]
  expect tab.value("Need it by") == "2027-01-14" and tab.count(css(".pin.listed")) == 7
  tab.click("Clear Need it by")
  expect tab.count(role(:alert)) == 0 and tab.count(css(".pin.listed")) == 9
  expect tab.value("Need it by") == "" and tab.is_focused("Need it by")
}

test "a slip after another tab has changed the date goes back to that tab's, and no further" {
  (tab, other) = (open_dated(), open_tab("/"))
  press_keys(tab, "0 2")
  other.type(field, "2027-03-09")
  tab.press("backspace")
  expect first_delivery(tab) == "Tue 9 Mar" and other.value(field) == "2027-03-09"
}
