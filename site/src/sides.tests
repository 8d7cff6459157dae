// Takes drawn steps in and around the parcel's size. After each, the warning has to name just the
// sides that were refused and that she hasn't dealt with since.
import random
import test_tabs { BrowserTab, css, open_tab, role }

with test_tabs

const sides: List<Text> = ["length", "width", "height"]
const fields: List<Text> = ["Length in cm", "Width in cm", "Height in cm"]

// Some of these are typed by way of the other kind, and some are a side that it already has.
const good: List<Text> = ["45", "30", "18", "0.5", "90,2", "300"]
const bad: List<Text> = ["90.25", "301", "0", "-3", "tall"]

fn named_sides(tab: BrowserTab) -> List<Bool> {
  warning = tab.texts(css(".parcel [role=alert]")).join("")
  named = sides.map(side => warning.contains(side))
  expect warning.is_empty() != named.has(true)
  named
}

test "a refused side is named until she types a good one, chooses a size, undoes, redoes or reloads" {
  set_time_limit(2m)
  var rng = random.new(each(0..4)), refused = List.filled(3, false)
  (tab, other) = (open_tab("/"), open_tab("/"))
  for _ in 0..50 {
    side = rng.below(3)
    match rng.below(16) {
      0..=5 => {
        tab.type(fields[side], bad[rng.below(bad.size)])
        refused[side] = true
      }
      6 | 7 => {
        tab.type(fields[side], good[rng.below(good.size)])
        refused[side] = false
      }
      8 => tab.type(fields[side], "")
      9 => tab.click("It may be a day late")
      10 => other.click("Oven")
      11 => {
        tab.click(["Boots", "Boots", "Book"][side])
        refused.fill(false)
      }
      12..=14 => {
        button = role(:button, if tab.is_enabled(role(:button, "Redo")) { "Redo" } else { "Undo" })
        if tab.is_disabled(button) { continue }
        tab.click(button)
        refused.fill(false)
      }
      else => {
        tab.reload()
        refused.fill(false)
      }
    }

    expect named_sides(tab) == refused
  }
}
