// Steps and questions that the page tests share.
import test_tabs { BrowserTab, css }

pub fn enter(tab: BrowserTab, field: Str, text: Str) {
  tab.type(field, text)
  tab.press("enter")
}

pub fn shortlist(tab: BrowserTab) -> List<Text> { tab.texts(css(".offer .name")) }
