// Page tests of marking a trip's stops.
import test_tabs { BrowserTab, css, open_tab }
import ./steps { shortlist }

with test_tabs

fn click_corner(tab: BrowserTab, corner: Str) { tab.click(css("[data-corner={corner}]")) }

fn stops(tab: BrowserTab) -> List<Text> { tab.texts(css(".stop-name")) }

// A new trip is a walk on Saturday at 10:00, and back at 12:00. The Post Office is open until
// 12:30.
test "a Saturday walk that's drawn past the Post Office makes it the best point" {
  tab = open_tab("/")
  tab.click("Add a trip")
  click_corner(tab, "b3")
  expect stops(tab) == ["Home", "High Street & Chapel Road"]
  expect tab.attribute(css(".trip-line.open"), "points") == "390,1140 360,890 350,630"
  tab.click("Finish drawing")
  expect shortlist(tab).first() == "Post Office"
  expect tab.texts(css(".caption strong")) == ["Sat 12:03"]
  expect tab.texts(css(".carried")) == ["With the box, 250 m"]
}

test "a corner that's clicked twice is one stop" {
  tab = open_tab("/")
  tab.click("Add a trip")
  click_corner(tab, "a3")
  tab.pointer_down()
  tab.pointer_up()
  tab.click("Undo")
  expect stops(tab) == ["Home"]
}

test "a stop can be found by typing" {
  tab = open_tab("/")
  tab.click("Edit Choir")
  tab.type("Add a stop", "nowhere")
  tab.press("enter")
  expect stops(tab).size == 2
  tab.type("Add a stop", "green")
  tab.press("enter")
  expect stops(tab) == ["Home", "Rook Lane & School Lane", "North Road & Green Path"]
  expect tab.value("Add a stop") == ""
}

test "stops can be put in another order, and removed down to none" {
  tab = open_tab("/")
  tab.click("Edit Choir")
  click_corner(tab, "a3")
  tab.focus(css(".stops li:first-child button:first-of-type"))
  for key in ["space", "down", "down", "space"] { tab.press(key) }
  expect stops(tab) == ["Rook Lane & School Lane", "High Street & Hill Road", "Home"]
  tab.click("Remove stop 2")
  expect stops(tab) == ["Rook Lane & School Lane", "Home"]
  tab.click("Remove stop 1")
  tab.click("Remove stop 1")
  expect tab.texts(css(".open small")) == ["Not counted until it goes somewhere"]
}
