// Page tests of a parcel's side that's refused or left blank, and of the warning about it.
import random
import test_tabs { BrowserTab, css, open_tab, role }
import ./steps { enter, verdict_on }

with test_tabs

test "a side that makes no sense is put back, with the reason" {
  tab = open_tab("/")
  for entry in ["0", "-3", "301", "tall"] {
    enter(tab, "Height in cm", entry)
    expect tab.value("Height in cm") == "18" and tab.count(css(".parcel [role=alert]")) == 1
  }

  enter(tab, "Height in cm", "17")
  expect tab.count(css(".parcel [role=alert]")) == 0
}

test "a refused length is still named after she has typed the other sides" {
  tab = open_tab("/")
  for (side, text) in [("Length", "90.25"), ("Width", "30"), ("Height", "18")] {
    tab.type("{side} in cm", text)
    tab.press("tab")
  }

  expect tab.texts(css(".parcel [role=alert]")) == [
    "The length was refused. A side can be from 0.1 to 300 cm, to one decimal place. "
      + "The results are for 45 × 30 × 18 cm.",
  ]

  tab.type("Length in cm", "90.2")
  expect tab.count(css(".parcel [role=alert]")) == 0 and tab.count(css(".pin.listed")) == 7
  for lockers in ["Station Lockers", "Green Lockers"] {
    expect verdict_on(tab, lockers) == "Your parcel fits none of its compartments"
  }
}

test "several refused sides are named in the order of their fields" {
  tab = open_tab("/")
  for side in ["Height", "Length", "Width"] { tab.type("{side} in cm", "0") }
  expect tab.has_text(css(".parcel [role=alert]"), "The length, width and height were refused.")
}

test "a side that's left blank is put back, without a fuss" {
  tab = open_tab("/")
  tab.type("Height in cm", "")
  tab.click("It might come on Monday")
  expect tab.value("Height in cm") == "18" and tab.count(css(".parcel [role=alert]")) == 0
}

const sides: List<Text> = ["length", "width", "height"]
const fields: List<Text> = ["Length in cm", "Width in cm", "Height in cm"]

// Some of these are typed by way of the other kind, and some are a side that it already has.
const good: List<Text> = ["45", "30", "18", "0.5", "90,2", "300"]
const bad: List<Text> = ["90.25", "301", "0", "-3", "tall"]

fn named_sides(tab: BrowserTab) -> List<Bool> {
  warning = tab.texts(css(".parcel [role=alert]")).join("")
  named = sides.map(side => warning.contains(side))
  expect warning.is_empty() != named.has(true)
  named
}

// After each drawn step, the warning has to name just the sides that she hasn't dealt with.
test "a refused side is named until she types a good one, chooses a size, undoes, redoes or reloads" {
  set_time_limit(2m)
  var rng = random.new(each(0..4)), refused = List.filled(3, false)
  (tab, other) = (open_tab("/"), open_tab("/"))
  for _ in 0..50 {
    side = rng.below(3)
    match rng.below(16) {
      0..=5 => {
        tab.type(fields[side], bad[rng.below(bad.size)])
        refused[side] = true
      }
      6 | 7 => {
        tab.type(fields[side], good[rng.below(good.size)])
        refused[side] = false
      }
      8 => tab.type(fields[side], "")
      9 => tab.click("It may be a day late")
      10 => other.click("Oven")
      11 => {
        tab.click(["Boots", "Boots", "Book"][side])
        refused.fill(false)
      }
      12..=14 => {
        button = role(:button, if tab.is_enabled(role(:button, "Redo")) { "Redo" } else { "Undo" })
        if tab.is_disabled(button) { continue }
        tab.click(button)
        refused.fill(false)
      }
      else => {
        tab.reload()
        refused.fill(false)
      }
    }

    expect named_sides(tab) == refused
  }
}
