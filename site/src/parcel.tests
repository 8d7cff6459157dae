// Page tests of describing the parcel.
import test_tabs { css, open_tab }
import ./steps { enter, shortlist }

with test_tabs

test "a smaller parcel fits the locker that's right on her way" {
  tab = open_tab("/")
  tab.click("Book")
  expect shortlist(tab) == ["Tanner's Lockers", "Mill Flowers", "Night Owl"]
  expect tab.texts(css(".offer .detour")).first() == "No detour"
  expect ["Length", "Width", "Height"].map(side => tab.value("{side} in cm")) == ["24", "17", "4"]
}

test "a box that's typed in on its end still fits, but not if it's a millimeter too thick" {
  tab = open_tab("/")
  enter(tab, "Length in cm", "8")
  enter(tab, "Width in cm", "64")
  enter(tab, "Height in cm", "38")
  expect shortlist(tab).first() == "Tanner's Lockers"
  enter(tab, "Length in cm", "8.1")
  expect shortlist(tab).first() == "Mill Flowers"
}

test "a size counts as it's typed, and its keys are one step for Undo" {
  tab = open_tab("/")
  tab.type("Height in cm", "7")
  expect shortlist(tab).first() == "Tanner's Lockers"
  tab.type("Height in cm", "70")
  expect shortlist(tab).first() == "Mill Flowers"
  tab.click("Undo")
  expect tab.value("Height in cm") == "18" and tab.is_disabled("Undo")
}

// Passing through a date field ends no step but that field's own.
test "a side that she leaves and comes back to is still one step for Undo" {
  tab = open_tab("/")
  tab.type("Height in cm", "20")
  if each(false, true) { tab.focus("Earliest date") }
  tab.click(css("h1"))
  tab.type("Height in cm", "25")
  tab.click("Undo")
  expect tab.value("Height in cm") == "18" and tab.is_disabled("Undo")
}

// 301 is typed by way of 3 and 30, which count for a moment.
test "typing that ends where it began leaves Undo and Redo as they were" {
  tab = open_tab("/")
  tab.click("Book")
  tab.click("Undo")
  for entry in ["301", "18"] {
    enter(tab, "Height in cm", entry)
    expect tab.is_disabled("Undo") and tab.is_enabled("Redo")
  }

  enter(tab, "Height in cm", "185")
  tab.click("Undo")
  expect tab.value("Height in cm") == "18" and tab.is_disabled("Undo")
}

test "a point comes and goes with the delivery days" {
  tab = open_tab("/")

  // Bridge Books is open late only on Thursday, and holds a parcel for a day. Ferry Kiosk holds
  // one for four, so from Wednesday on it's still there for her Sunday walk.
  tab.click("It might come on Tuesday")
  expect shortlist(tab) == ["Ferry Kiosk", "Bridge Books", "Mill Flowers"]
  tab.click("It might come on Friday")
  expect not shortlist(tab).has("Bridge Books")
}

test "with no delivery day, nothing is listed and the page asks for one" {
  tab = open_tab("/")
  for day in ["Tuesday", "Wednesday", "Thursday"] { tab.click("It might come on {day}") }
  expect shortlist(tab).is_empty() and tab.count(css(".pin.listed")) == 0
  expect tab.is_visible("Choose the days that the parcel might come.")
}

test "a limit on carrying leaves the points near home" {
  tab = open_tab("/")
  tab.type("I'll carry it", "up to 750 m")
  expect shortlist(tab) == ["Marigold Grocer", "Hill Pharmacy"]
  tab.type("I'll carry it", "up to 250 m")
  expect shortlist(tab).is_empty() and tab.has_text(css(".summary"), "No point is sure to work.")
  tab.type("I'll carry it", "any distance")
  expect shortlist(tab).size == 3
}

test "the shortlist says so when only one point works" {
  tab = open_tab("/")
  tab.click("Edit Work")
  enter(tab, "Start back at", "18:30")
  tab.type("I'll carry it", "up to 750 m")
  expect tab.texts(css(".summary")) == ["Only 1 of 12 points works whichever day it comes."]
  expect tab.texts(css(".offer :is(.name, .detour, .carry)"))
    == ["Marigold Grocer", "+160 m", "Carry the box up to 610 m"]
}

test "changes can be undone and redone, and last through a reload" {
  tab = open_tab("/")
  tab.click("Boots")
  expect tab.is_disabled("Undo")
  tab.click("Book")
  tab.click("Poster")
  tab.click("Undo")
  expect tab.value("Length in cm") == "24"
  tab.press("ctrl+z")
  expect tab.value("Length in cm") == "45"
  tab.click("Redo")
  tab.reload()
  expect tab.value("Length in cm") == "24"
}

test "two tabs keep each other's changes, and Undo can't erase them" {
  (first, second) = (open_tab("/"), open_tab("/"))
  first.click("Book")
  second.click("It might come on Friday")
  expect second.value("Length in cm") == "24"
  expect first.attribute("It might come on Friday", "aria-pressed") == "true"
  expect first.is_disabled("Undo")
}

test "a side that was typed gives way to another tab's, and can't undo it" {
  (first, second) = (open_tab("/"), open_tab("/"))
  first.type("Height in cm", "7")
  second.click("Oven")
  expect first.value("Height in cm") == "36"
  first.press("x")
  expect second.value("Height in cm") == "36"
}
