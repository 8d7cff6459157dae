import test_tabs { css, open_tab }

with test_tabs

test "the plan shows the town's streets by name" {
  tab = open_tab("/")
  expect tab.count(css(".street")) == 23
  expect tab.has_text(css("#plan"), "Tanner's Cut")
}

// She cycles home from work in 1,610 m, by Mill Lane (250), Station Road (400), the bridge (260)
// and Tanner's Cut (350 + 350). Mill Flowers swaps Station Road for 250 + 260, Night Owl swaps it
// for 260 + 260, and Marigold Grocer swaps 350 of the Cut for 250 + 260.
test "the example week shortlists the three smallest detours" {
  tab = open_tab("/")
  expect tab.texts(css(".offer .name")) == ["Mill Flowers", "Night Owl", "Marigold Grocer"]
  expect tab.texts(css(".offer .detour")) == ["+110 m", "+120 m", "+160 m"]
  expect tab.texts(css(".offer .carry"))
    == ["1.22 km", "1.22 km", "610 m"].map(far => "Carry the box up to {far}")
  expect tab.texts(css(".offer .when")).last() == "Choir, on the way back or Work, on the way back"
  expect tab.is_visible("9 of 12 points work whichever day it comes.")
}

test "the nearest shop is shown to be closed whenever she'd get there" {
  tab = open_tab("/")
  expect tab.texts(css(".nearest > *"))
    == ["Nearest to home, 250 m away", "Post Office", "Closed whenever you'd get there"]
}
