// Page tests of the saved plan, when something other than this tab has written it.
import json
import test_tabs { BrowserTab, css, open_tab, role }
import ./readback { Choices, expect_page_shows }
import ./rules/example { example }
import ./rules/mending { read_plan }
import ./rules/parcel { Parcel }
import ./rules/plan { Plan }
import ./rules/size { centimeters }
import ./saved_plan { expect_saved, open_with, save, save_text, save_unheard, unread_text }
import ./steps { shortlist }

with test_tabs

test "Undo doesn't erase a save that this tab missed" {
  tab = open_tab("/")
  tab.click("Book")
  theirs = Plan { ..example, home: :a1 }
  save_unheard(tab, theirs)
  tab.click("Undo")
  expect_saved(tab, theirs)
  expect_page_shows(tab, theirs, Choices {})
}

test "removing a stop doesn't take another that a missed save has put in its place" {
  tab = open_tab("/")
  tab.click("Edit Work")
  var theirs = example
  theirs.trips[0].stops = [:home, :at(:a1), :at(:g2)]
  save_unheard(tab, theirs)
  tab.click("Remove stop 2")
  expect tab.texts(css(".stop-name"))
    == ["Home", "North Road & Hill Road", "Mill Lane & Loom Street"]
}

// A control for each kind of change, apart from those that ask to wipe out trips.
type Control = undo | redo | remove_stop | reorder_stops | drag_stop | add_stop | rename | resize

// Returns the plan that should follow. A step that goes by what the tab showed, as Undo or a stop's
// place does, only brings the tab up to date. Any other is made on top of their plan.
fn use_control(tab: BrowserTab, control: Control, take theirs: Plan) -> Plan {
  match control {
    :undo => tab.click("Undo")
    :redo => tab.click("Redo")
    :remove_stop => tab.click("Remove stop 2")
    :reorder_stops => {
      tab.focus(css(".stops li:first-child button:first-of-type"))
      for key in ["space", "down", "space"] { tab.press(key) }
    }
    :drag_stop => {
      tab.point_at(css("#plan"), 1660.0, 380.0)
      tab.pointer_down()
      tab.point_at(css("#plan"), 1420.0, 340.0)
      tab.pointer_up()
    }
    :add_stop => {
      tab.click(css("[data-corner=a3]"))
      theirs.trips[0].stops.push(:at(:a3))
    }
    :rename => {
      tab.type("Name", "Office")
      theirs.trips[0].name = "Office"
    }
    :resize => {
      tab.click("Oven")
      theirs.parcel.size = centimeters(58, 36, 40)
    }
  }

  theirs
}

test "whichever control is used after a missed save, all that was saved is kept and shown" {
  set_time_limit(2m)
  tab = open_tab("/")
  tab.resize(1440, 900)
  for step in ["Book", "Poster", "Undo", "Edit Work"] { tab.click(step) }
  var theirs = Plan { ..example, home: :a1 }
  theirs.trips[0].stops = if each(false, true) { [] } else { [:at(:h1), :at(:c6), :at(:g2)] }
  save_unheard(tab, theirs)
  expected = use_control(tab, each(Control.all), theirs)
  expect_saved(tab, expected)
  expect_page_shows(tab, expected, Choices { open_trip: 1 })
}

test "while nothing can be saved, changes still add up and can be undone" {
  tab = open_tab("/")
  tab.click("Poster")
  tab.set_storage_full(true)
  for step in ["Edit Work", "Remove stop 2", "Remove stop 1", "Book", "Undo", "Undo"] {
    tab.click(step)
  }

  expect tab.texts(css(".stop-name")) == ["Home"] and tab.value("Length in cm") == "90"
}

test "trips that were saved with one id are told apart" {
  var plan = example
  plan.trips[1].id = 1
  tab = open_with(plan)
  expect tab.texts(css(".offer .when"))
    == ["Work", "Work", "Choir", "Work"].map(trip => "On the way back from {trip}")
  tab.click("Edit Choir")
  tab.click("Delete trip")
  expect tab.texts(css(".trip strong")) == ["Work", "Park"]
}

test "a day that was saved twice is shown once" {
  var plan = example
  plan.parcel.delivery_days = [:friday, :tuesday, :tuesday]
  plan.trips[1].days = [:wednesday, :wednesday]
  tab = open_with(plan)
  expect tab.texts(css(".comes strong")) == ["Tue", "Fri"]
  expect tab.count(css(".call[data-hue='2']")) == 2
}

test "a trip can be added beside one that has the largest id" {
  var plan = example
  plan.trips[1].id = Int.max_value()
  tab = open_with(plan)
  tab.click("Add a trip")
  expect tab.count(css(".trip")) == 4
}

test "a saved plan that can't be read gives way to the example" {
  tab = open_tab("/")
  save_text(tab, `{"home":"z9"}`)
  tab.reload()
  expect shortlist(tab).first() == "Mill Flowers"
}

test "she's told when the example is standing in for a plan that can't be read" {
  tab = open_tab("/")
  expect tab.count(role(:alert)) == 0
  save_text(tab, `{"home":"z9"}`)
  tab.reload()
  expect tab.texts(role(:alert))
    == ["Your saved plan couldn't be read, so this is the example. A change will replace it."]
  tab.click("Book")
  expect tab.count(role(:alert)) == 0 and unread_text(tab) == `{"home":"z9"}`
}

test "a saved limit on carrying is shown, even if it isn't one of the usual choices" {
  var plan = example
  limit = each(1300, 0)
  plan.parcel.carry_limit = limit
  tab = open_with(plan)
  expect tab.value("I'll carry it") == "{limit}"
}

test "whatever parcel was saved, the form and the results show it" (parcel: Parcel) {
  set_time_limit(3m)
  saved = Plan { ..example, parcel }
  plan = read_plan(json.encode(saved)) else panic("a plan reads back")
  expect_page_shows(open_with(saved), plan, Choices {})
}

test "whichever field she's in the middle of, it shows a plan that's saved elsewhere" {
  tab = open_tab("/")
  tab.click("Edit Work")
  (field, typed, saved) = each(
    ("Length in cm", "7", "45"),
    ("Width in cm", "7.", "30"),
    ("Height in cm", "7", "18"),
    ("Name", "Gym", "Work"),
    ("Leave at", "09:15", "08:00"),
    ("Start back at", "09:15", "17:45"),
  )

  tab.type(field, typed)
  save(tab, Plan { ..example, home: :a1 })

  // Stet doesn't write to a time field that's being typed in, and catches up when she leaves it.
  if tab.attribute(field, "type") == "time" { tab.focus("Name") }
  expect tab.value(field) == saved
}
