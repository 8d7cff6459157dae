import test_tabs { css, open_tab }

with test_tabs

test "the plan shows the town's streets by name" {
  tab = open_tab("/")
  expect tab.count(css(".street")) == 23
  expect tab.has_text(css("#plan"), "Tanner's Cut")
}
