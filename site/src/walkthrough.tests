// The example in README.md, step by step.
import test_tabs { css, open_tab }
import ./steps { add_days_off, enter, ranking }

with test_tabs

test "the README's example runs as shown" {
  tab = open_tab("/")
  expect ranking(tab) == ["Mill Flowers +110 m", "Night Owl +120 m", "Marigold Grocer +160 m"]
  expect tab.is_visible("If it comes on Tuesday, collect it Tue 17:47, on the way back from Work.")
  expect tab.texts(css(".nearest > *"))
    == ["Nearest to home, 250 m away", "Post Office", "Closed whenever you'd get there"]

  tab.click("Add a trip")
  enter(tab, "Add a stop", "High Street & Chapel Road")
  tab.click("Done")
  expect tab.texts(css(".trip small")).last() == "Sat at 10:00, starts back at 12:00"
  expect ranking(tab).first() == "Post Office No detour"
  expect tab.is_visible(
    "If it comes on Tuesday, collect it Sat 12:03, on the way back from Trip 4."
  )

  tab.type("Earliest date", "2027-01-12")
  add_days_off(tab, 16, 16)
  expect ranking(tab).first() == "Mill Flowers +110 m"
  expect tab.texts(css(".nearest > *")).last()
    == "Sent back uncollected if it comes on Tue 12 Jan, Wed 13 Jan or Thu 14 Jan"

  tab.click(css(".offer .name", text: "Night Owl"))
  expect tab.texts(css(".advice strong"))
    == ["Tue 12", "Wed 13", "Thu 14"].map(day => "Collect {day} Jan at 17:47")
}
