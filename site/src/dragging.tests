// Page tests of dragging markers, which need a real browser's layout. Points are in the plan's
// meters, as in town/corners.stet.
import random
import test_tabs { BrowserTab, css, open_blank_tab, open_tab, role, wait }
import ./readback { Choices, expect_page_shows }
import ./rules/example { example }
import ./saved_plan { save, saved_plan, saved_text }
import ./steps { shortlist }
import ./town/corners { Corner }

with test_tabs

fn open_wide() -> BrowserTab {
  tab = open_tab("/")
  tab.resize(1440, 900)
  tab
}

// Takes Home to the corner that Night Owl is on, and doesn't let go.
fn carry_home_east(tab: BrowserTab) {
  tab.point_at(css("#plan"), 390.0, 1140.0)
  tab.pointer_down()
  tab.point_at(css("#plan"), 900.0, 900.0)
  tab.point_at(css("#plan"), 1400.0, 650.0)
}

test "the shortlist follows Home as it's dragged, and the drag is one step for Undo" {
  tab = open_wide()
  carry_home_east(tab)
  expect shortlist(tab).first() == "Night Owl"
  expect saved_text(tab) is none
  tab.pointer_up()
  expect tab.value("Home") == "f3"
  tab.click("Undo")
  expect tab.value("Home") == "b5" and tab.is_disabled("Undo")
}

test "Escape puts a dragged marker back" {
  tab = open_wide()
  carry_home_east(tab)
  tab.press("escape")
  tab.point_at(css("#plan"), 1650.0, 650.0)
  tab.pointer_up()
  expect tab.value("Home") == "b5" and tab.is_disabled("Undo")
}

test "a drag that the browser cancels changes nothing" {
  tab = open_wide()
  carry_home_east(tab)
  tab.fire_event(css(".marker.held"), "pointercancel")
  expect shortlist(tab).first() == "Mill Flowers"
  tab.pointer_up()
  expect tab.value("Home") == "b5" and tab.is_disabled("Undo")
}

test "a stop can be dragged without opening its trip" {
  tab = open_wide()
  tab.point_at(css("#plan"), 1660.0, 380.0)
  tab.pointer_down()
  tab.point_at(css("#plan"), 1420.0, 340.0)
  tab.pointer_up()
  expect tab.texts(css(".trip .length")) == ["1.36 km", "870 m", "1.29 km"]
}

test "a drag is forgotten if Undo takes its marker away" {
  tab = open_wide()
  tab.click("Edit Choir")
  tab.click(css("[data-corner=a3]"))
  tab.pointer_down()
  tab.point_at(css("#plan"), 120.0, 900.0)
  tab.press("ctrl+z")
  tab.pointer_up()
  tab.click("Redo")
  expect tab.texts(css(".stop-name")).last() == "High Street & Hill Road"
}

test "a drag is forgotten if an edit takes its marker away" {
  tab = open_wide()
  tab.point_at(css("#plan"), 1660.0, 380.0)
  tab.pointer_down()
  tab.point_at(css("#plan"), 1420.0, 340.0)
  tab.press_in("Clear all trips", "enter")
  tab.pointer_up()
  tab.click("Show the example")
  expect_page_shows(tab, example, Choices {})
}

// The browser reports a move by itself if the edit shifts the page under the pointer.
test "a drag that an edit has ended doesn't start again as the pointer moves" {
  tab = open_wide()
  carry_home_east(tab)
  tab.press_in("Clear all trips", "enter")
  tab.point_at(css("#plan"), 1650.0, 650.0)
  tab.pointer_up()
  expect tab.value("Home") == "b5"
}

test "a click on Home brings the open trip back there, and otherwise does nothing" {
  tab = open_wide()
  tab.click(css(".home rect"))
  expect tab.is_disabled("Undo")
  tab.click("Edit Choir")
  tab.click(css(".home rect"))
  expect tab.texts(css(".stop-name")) == ["Home", "Rook Lane & School Lane", "Home"]
}

test "on a zoomed map, panning adds no stop, and a marker moves as far as it's dragged" {
  tab = open_wide()
  tab.click("Edit Choir")
  tab.click("Zoom in")
  wait(1s)
  tab.point_at(css("#plan"), 1120.0, 630.0)
  tab.pointer_down()
  tab.point_at(css("#plan"), 1150.0, 700.0)
  tab.point_at(css("#plan"), 1200.0, 900.0)
  tab.pointer_up()
  expect tab.count(css(".stop-name")) == 2

  tab.point_at(css("#plan"), 640.0, 350.0)
  tab.pointer_down()
  tab.point_at(css("#plan"), 890.0, 850.0)
  tab.pointer_up()
  expect tab.texts(css(".stop-name")) == ["Home", "Baker's Row & West Quay"]
}

test "a finger can drag a marker" {
  tab = open_blank_tab()
  tab.add_touch_screen()
  tab.visit("/")
  tab.finger_down(css("#plan"), 390.0, 1140.0)
  tab.finger_move(css("#plan"), 380.0, 900.0)
  tab.finger_move(css("#plan"), 350.0, 630.0)
  tab.finger_up()
  expect tab.value("Home") == "b3"
}

test "a finger that's lifted doesn't drop the marker that another is dragging" {
  tab = open_blank_tab()
  tab.add_touch_screen()
  tab.resize(1440, 900)
  tab.visit("/")
  tab.finger_down(css("#plan"), 390.0, 1140.0, finger: 1)
  tab.finger_move(css("#plan"), 350.0, 630.0, finger: 1)
  tab.finger_down(css("#plan"), 1660.0, 380.0, finger: 2)
  tab.finger_move(css("#plan"), 1420.0, 340.0, finger: 2)
  tab.finger_up(finger: 1)
  expect saved_text(tab) is none
  tab.finger_up(finger: 2)
  var moved = example
  moved.trips[0].stops[1] = :at(:f2)
  expect_page_shows(tab, moved, Choices {})
  expect saved_text(tab) is not none
}

type Hand = mouse | finger

// Work has a long name. A finger has a phone, on which a pixel is the most meters.
fn open_for(hand: Hand) -> BrowserTab {
  var plan = example
  plan.trips[0].name = "Work at the hospital"
  tab = open_blank_tab()
  if hand == :finger { tab.add_touch_screen() }
  tab.resize(if hand == :finger { 390 } else { 1440 }, 900)
  save(tab, plan)
  tab.visit("/")
  tab
}

fn meters_a_pixel(tab: BrowserTab) -> F64 { 2000.0 / tab.bounding_box(css("#plan")).width }

// A point of an element, by how far across it that is, and halfway down.
fn point_of(tab: BrowserTab, target: Str, across: F64) -> (F64, F64) {
  (box, plan) = (tab.bounding_box(target), tab.bounding_box(css("#plan")))
  (x, y) = (box.x + box.width * across - plan.x, box.y + box.height / 2.0 - plan.y)
  (x * meters_a_pixel(tab), y * meters_a_pixel(tab))
}

fn drag_by(tab: BrowserTab, hand: Hand, from: (F64, F64), east: F64, south: F64) {
  (x, y) = from
  if hand == :finger {
    tab.finger_down(css("#plan"), x, y)
    tab.finger_move(css("#plan"), x + east, y + south)
    tab.finger_up()
  } else {
    tab.point_at(css("#plan"), x, y)
    tab.pointer_down()
    tab.point_at(css("#plan"), x + east, y + south)
    tab.pointer_up()
  }
}

const work_name = css(".stop[data-hue='1'] .label")

test "a slip on the first or last letter of a long name moves nothing" {
  hand = each(Hand.all)
  tab = open_for(hand)
  drag_by(tab, hand, point_of(tab, work_name, each(0.03, 0.98)), 2.0 * meters_a_pixel(tab), 0.0)
  expect tab.texts(css(".trip .length")).first() == "1.61 km" and tab.is_disabled("Undo")
}

test "a stop that's held by its last letter moves as far as that's dragged" {
  hand = each(Hand.all)
  tab = open_for(hand)
  drag_by(tab, hand, point_of(tab, work_name, 0.98), -240.0, 0.0)
  expect tab.texts(css(".trip .length")).first() == "1.36 km"
  tab.click("Edit Work at the hospital")
  expect tab.texts(css(".stop-name")) == ["Home", "Station Road & Mill Lane"]
}

// Corners are over 200 m apart, so one that's missed by up to 60 m each way is still the nearest.
test "wherever she takes hold of a marker, it moves as far as she drags it, to the nearest corner" {
  set_time_limit(2m)
  hand = each(Hand.all)
  tab = open_for(hand)
  var rng = random.new(Int(hand))
  before = saved_plan(tab) else panic("it was saved before the page opened")
  parts = [css(".home rect"), css(".home .label"), css(".stop[data-hue='1'] .ring"), work_name]
  for turn in 0..24 {
    (part, is_home) = (parts[turn % 4], turn % 4 < 2)
    from = if is_home { before.home } else { Corner.g2 }
    to = if turn % 3 == 0 { from } else { Corner.all[rng.below(Corner.all.size)] }
    (east, south) = (to.x - from.x + rng.below(121) - 60, to.y - from.y + rng.below(121) - 60)
    drag_by(tab, hand, point_of(tab, part, 0.05 + 0.9 * rng.float()), F64(east), F64(south))
    var moved = copy before
    if is_home { moved.home = to } else { moved.trips[0].stops[1] = :at(to) }
    expect saved_plan(tab) == moved
    if to != from { tab.press_in(role(:button, "Undo"), "enter") }

    // Without a pause, two clicks would be a double click, which zooms the map.
    wait(1s)
  }
}

test "a slip is a click, so it takes the open trip to the marker's own corner" {
  tab = open_for(:mouse)
  tab.click("Edit Choir")
  drag_by(tab, :mouse, point_of(tab, work_name, 0.03), 2.0 * meters_a_pixel(tab), 0.0)
  expect tab.texts(css(".stop-name")).last() == "Mill Lane & Loom Street"
  expect tab.texts(css(".trip .length")).first() == "1.61 km"
}
