// Steps and questions that the page tests share.
import test_tabs { BrowserTab, css }

pub fn enter(tab: BrowserTab, field: Str, text: Str) {
  tab.type(field, text)
  tab.press("enter")
}

pub fn shortlist(tab: BrowserTab) -> List<Text> { tab.texts(css(".offer .name")) }

// The shortlist, with each point's detour.
pub fn ranking(tab: BrowserTab) -> List<Text> {
  detours = tab.texts(css(".offer .detour"))
  List.filled_by(detours.size, i => "{shortlist(tab)[i]} {detours[i]}")
}

pub fn choose(tab: BrowserTab, point: Str) { tab.press_in("{point} on the map", "enter") }

pub fn verdict_on(tab: BrowserTab, point: Str) -> Text {
  choose(tab, point)
  tab.texts(css(".verdict")).join("")
}
