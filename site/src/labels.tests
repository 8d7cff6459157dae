// Page tests of the names on the map.
import test_tabs { BoundingBox, BrowserTab, css, open_tab }
import ./rules/example { example }
import ./rules/plan { Plan }
import ./rules/trip { Trip }
import ./saved_plan { open_with, save }
import ./steps { choose }
import ./town/corners { Corner }
import ./town/points { points }

with test_tabs

fn are_apart(a: BoundingBox, b: BoundingBox) -> Bool {
  a.x + a.width <= b.x or b.x + b.width <= a.x or a.y + a.height <= b.y or b.y + b.height <= a.y
}

fn expect_names_apart(tab: BrowserTab, count: Int) {
  names = tab.bounding_boxes(css("#plan .label"))
  expect names.size == count
  for i, name in names {
    for earlier in names[..i] { expect are_apart(name, earlier) }
  }
}

test "from 1,024 px up, all twelve pins are named, within the plan and clear of other names" {
  tab = open_tab("/")
  for width in [1024, 1100, 1200, 1440, 1920] {
    tab.resize(width, 900)
    expect tab.texts(css(".pin .label")) == points.map(point => point.name)
    expect_names_apart(tab, 12 + 4)
    plan = tab.bounding_box(css("#plan"))
    streets = tab.bounding_boxes(css("#plan text[transform]"))
    for name in tab.bounding_boxes(css(".pin .label")) {
      expect plan.x <= name.x and name.x + name.width <= plan.x + plan.width
      for street in streets { expect are_apart(name, street) }
    }
  }
}

test "in a narrower window, just the shortlisted pins and the chosen one are named" {
  tab = open_tab("/")
  tab.resize(1023, 900)
  choose(tab, "Post Office")
  expect tab.texts(css(".pin .label"))
    == ["Post Office", "Marigold Grocer", "Night Owl", "Mill Flowers"]
}

test "wherever Home is, and two trips end, no name covers another" {
  set_time_limit(2m)
  tab = open_with(example)
  tab.resize(1200, 900)
  for corner in Corner.all {
    trips = [(1, "Swimming with Mum"), (2, "Work")].map(((id, name)) => {
      Trip { ..example.trips[0], id, name, stops: [:at(:h6), :at(corner)] }
    })

    save(tab, Plan { ..example, home: corner, trips })
    expect_names_apart(tab, 12 + 3)
  }
}

test "each pin can be clicked, wherever its name has been put" {
  tab = open_tab("/")
  for point in points {
    tab.click("{point.name} on the map")
    expect tab.texts(css(".details h2")) == [point.name]
  }
}
