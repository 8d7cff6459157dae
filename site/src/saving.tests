// Page tests of the saved plan, when something other than this tab has written it.
import json
import test_tabs { BrowserTab, css, open_tab }
import ./readback { Choices, expect_page_shows }
import ./rules/plan { Plan, example }

with test_tabs

// A tab that's frozen, or in the back/forward cache, isn't told of another's save.
fn save_unheard(tab: BrowserTab, plan: Plan) {
  tab.store(:local, "plan", json.encode(plan), is_heard: false)
}

test "Undo doesn't erase a save that this tab missed" {
  tab = open_tab("/")
  tab.click("Book")
  theirs = Plan { ..example, home: :a1 }
  save_unheard(tab, theirs)
  tab.click("Undo")
  expect tab.stored(:local, "plan") == json.encode(theirs)
  expect_page_shows(tab, theirs, Choices {})
}

test "removing a stop doesn't take another that a missed save has put in its place" {
  tab = open_tab("/")
  tab.click("Edit Work")
  var theirs = example
  theirs.trips[0].stops = [:home, :at(:a1), :at(:g2)]
  save_unheard(tab, theirs)
  tab.click("Remove stop 2")
  expect tab.texts(css(".stop-name"))
    == ["Home", "North Road & Hill Road", "Mill Lane & Loom Street"]
}
