// Page tests of "It may be a day late". They start from the example week, and dates are in
// January 2027.
import test_tabs { BrowserTab, css, open_tab }
import ./rules/example { example }
import ./rules/parcel { Parcel }
import ./rules/plan { Plan }
import ./rules/samples { january }
import ./saved_plan { expect_saved, open_with }
import ./steps { add_days_off, choose, ranking, shortlist, verdict_on }

with test_tabs

const box = "It may be a day late"
const dated = Parcel { ..example.parcel, earliest: january(12) }

fn open_and_tick(parcel: Parcel) -> BrowserTab {
  tab = open_with(Plan { ..example, parcel })
  tab.click(box)
  tab
}

// Each row's day, followed by its mark if it has one.
fn rows(tab: BrowserTab) -> List<Text> { tab.texts(css(".comes > *")) }

fn advice(tab: BrowserTab) -> List<Text> { tab.texts(css(".advice strong")) }

fn caption(tab: BrowserTab) -> Text? { tab.texts(css(".caption p")).first() }

fn choose_row(tab: BrowserTab, number: Int) { tab.click(css("li:nth-child({number}) > .delivery")) }

test "a late Friday gets a marked row, and counts in the reasons, but isn't pressed" {
  tab = open_and_tick(example.parcel)
  expect ranking(tab) == ["Mill Flowers +110 m", "Night Owl +120 m", "Marigold Grocer +160 m"]
  expect rows(tab) == ["Tue", "Wed", "Thu", "Fri", "if it's late"]
  expect advice(tab).last() == "Collect Fri 17:47"
  choose_row(tab, 4)
  expect caption(tab) == "If it comes on Friday, collect it Fri 17:47, on the way back from Work."
  expect verdict_on(tab, "Bridge Books") == "Sent back uncollected if it comes on Tue or Fri"
  expect tab.texts(css(".parcel fieldset [aria-pressed=true]")) == ["Tue", "Wed", "Thu"]
}

test "she isn't sent where a late parcel would be gone before she's home" {
  tab = open_and_tick(dated)
  add_days_off(tab, 15, 17)
  expect ranking(tab) == ["Night Owl +120 m", "Marigold Grocer +160 m", "Station Lockers +330 m"]
  expect tab.texts(css("li:last-child > .delivery :is(strong, .late, small)"))
    == ["Fri 15 Jan", "if it's late", "Collect Mon 18 Jan at 17:47", "Sent back after Mon 18 Jan"]

  expect verdict_on(tab, "Mill Flowers") == "Sent back uncollected if it comes on Fri 15 Jan"
  tab.click(box)
  expect shortlist(tab).first() == "Mill Flowers" and not tab.is_checked(box)
  tab.click("Undo")
  expect shortlist(tab).first() == "Night Owl" and tab.is_checked(box)
  tab.reload()
  expect shortlist(tab).first() == "Night Owl" and tab.is_checked(box)
}

test "nothing is listed if a late parcel would come after she needs it" {
  tab = open_and_tick(Parcel { ..dated, needed_by: january(14) })
  expect ranking(tab).is_empty() and tab.count(css(".pin.listed")) == 0
  expect verdict_on(tab, "Mill Flowers") == "Too late if it comes on Fri 15 Jan"
  tab.click(box)
  expect tab.count(css(".pin.listed")) == 7
}

test "without dates, the Monday that Saturday's parcel slips to is the first row" {
  tab = open_and_tick(Parcel { ..example.parcel, delivery_days: [:friday, :saturday] })
  expect rows(tab) == ["Mon", "if it's late", "Fri", "Sat"]
  expect ranking(tab).first() == "Marigold Grocer No detour"
  expect advice(tab) == List.filled(3, Text("Collect Wed 21:03"))
  tab.click(box)
  expect shortlist(tab).first() == "Ferry Kiosk"
}

test "with dates, the Monday that Saturday's parcel slips to comes after the Saturday" {
  tab = open_and_tick(Parcel { ..dated, earliest: january(14), delivery_days: [:saturday] })
  expect rows(tab) == ["Sat 16 Jan", "Mon 18 Jan", "if it's late"]
  expect shortlist(tab).first() == "Marigold Grocer"
  expect advice(tab) == List.filled(2, Text("Collect Wed 20 Jan at 21:03"))
}

test "with no day pressed, she's still asked to choose the days" {
  tab = open_and_tick(Parcel { ..example.parcel, delivery_days: [] })
  expect ranking(tab).is_empty() and tab.is_visible("Choose the days that the parcel might come.")
}

test "without dates, a Monday that's pressed isn't repeated or marked" {
  tab = open_and_tick(Parcel { ..example.parcel, delivery_days: [:monday, :saturday, :sunday] })
  expect rows(tab) == ["Mon", "Tue", "if it's late", "Sat", "Sun"]
}

test "with dates, a weekday can have two rows, each with its own route and reason" {
  tab = open_and_tick(Parcel { ..dated, delivery_days: [:monday, :tuesday] })
  expect rows(tab)
    == ["Tue 12 Jan", "Wed 13 Jan", "if it's late", "Mon 18 Jan", "Tue 19 Jan", "if it's late"]
  choose(tab, "Mill Flowers")
  for (row, day) in [(4, "Tue 19 Jan"), (1, "Tue 12 Jan")] {
    choose_row(tab, row)
    expect tab.texts(css(".delivery[aria-pressed=true] .comes strong")) == [day]
    expect caption(tab)
      == "If it comes on {day}, collect it {day} at 17:47, on the way back from Work."
  }

  add_days_off(tab, 19, 21)
  expect verdict_on(tab, "Mill Flowers") == "Sent back uncollected if it comes on Tue 19 Jan"
}

test "both of a weekday's rows can be late ones" {
  parcel = Parcel { ..dated, earliest: january(10), delivery_days: [:saturday, :sunday] }
  expect rows(open_and_tick(parcel))
    == ["Sun 10 Jan", "Mon 11 Jan", "if it's late", "Sat 16 Jan", "Mon 18 Jan", "if it's late"]
}

test "ticking \"It may be a day late\" changes nothing else, and another tab follows" {
  parcel = Parcel { ..dated, needed_by: january(20) }
  tab = open_with(Plan { ..example, parcel })
  other = open_tab("/")
  expect not tab.is_checked(box)
  tab.click(box)
  expect_saved(tab, Plan { ..example, parcel: Parcel { ..parcel, may_be_late: true } })
  expect other.is_checked(box) and rows(other).last() == "if it's late"
  tab.press("ctrl+z")
  expect_saved(tab, Plan { ..example, parcel })
  expect not tab.is_checked(box) and not other.is_checked(box)
}

test "the mark has room in its row, even on a phone" {
  tab = open_and_tick(each(example.parcel, dated))
  for width in [320, 1440] {
    tab.resize(width, 800)
    expect not tab.overflows_horizontally(css("html, .delivery, .comes"))
  }
}
