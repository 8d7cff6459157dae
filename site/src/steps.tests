// Steps and questions that the page tests share.
import test_tabs { BrowserTab, css }

pub fn enter(tab: BrowserTab, field: Str, text: Str) {
  tab.type(field, text)
  tab.press("enter")
}

pub fn shortlist(tab: BrowserTab) -> List<Text> { tab.texts(css(".offer .name")) }

// The shortlist, with each point's detour.
pub fn ranking(tab: BrowserTab) -> List<Text> {
  detours = tab.texts(css(".offer .detour"))
  List.filled_by(detours.size, i => "{shortlist(tab)[i]} {detours[i]}")
}

pub fn choose(tab: BrowserTab, point: Str) { tab.press_in("{point} on the map", "enter") }

pub fn verdict_on(tab: BrowserTab, point: Str) -> Text {
  choose(tab, point)
  tab.texts(css(".verdict")).join("")
}

// They're in January 2027.
pub fn add_days_off(tab: BrowserTab, first: Int, last: Int, trip: Str = "All trips") {
  tab.type("First date", "2027-01-{first.zero_pad(2)}")
  tab.type("Last date", "2027-01-{last.zero_pad(2)}")
  tab.type("For", trip)
  tab.click("Add days off")
}
