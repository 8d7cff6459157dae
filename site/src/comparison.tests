// Page tests of the table of every point.
import test_tabs { BrowserTab, css, open_tab }
import ./rules/example { example }
import ./rules/parcel { Parcel }
import ./rules/plan { Plan }
import ./rules/samples { january }
import ./rules/trip { Stop, Trip }
import ./rules/week { every_day }
import ./saved_plan { open_with }

with test_tabs

fn column(tab: BrowserTab, number: Int) -> List<Text> {
  tab.texts(css("tbody td:nth-child({number})"))
}

test "the table ranks the points that work, and then says why the rest don't" {
  tab = open_tab("/")
  expect column(tab, 3)
    == [110, 120, 160, 330, 390, 430, 790, 800, 910].map(meters => "+{meters} m") + ["–", "–", "–"]
  expect tab.texts(css("tbody button"))[9..] == ["Post Office", "Bridge Books", "Tanner's Lockers"]
  expect tab.texts(css("tbody small")) == [
    "Closed whenever you'd get there",
    "Sent back uncollected if it comes on Tue",
    "Your parcel fits none of its compartments",
  ]
}

// She can only get to the kiosk in the morning, so the box goes 1,410 m to work and 1,610 m back.
test "a row gives the point's own figures" {
  tab = open_tab("/")
  expect List.filled_by(6, i => column(tab, i + 1)[4])
    == ["Ferry Kiosk", "5", "+390 m", "3.02 km", "590 m", "4 days"]
}

test "the table can be sorted by nearness, and opens a point" {
  tab = open_tab("/")
  tab.click("From home")
  expect tab.texts(css("tbody button"))[..3] == ["Post Office", "Tanner's Lockers", "Ferry Kiosk"]
  tab.click(css("tbody button", text: "Salt Hardware"))
  expect tab.texts(css(".details h2")) == ["Salt Hardware"]
}

test "on a phone, each point's rank, detour and carry can be read without scrolling sideways" {
  tab = open_tab("/")
  tab.resize(390, 800)
  panel = tab.bounding_box(css(".comparison"))
  for number in 2..=4 {
    cells = tab.bounding_boxes(css("tbody td:nth-child({number})"))
    expect cells.size == 12
    for cell in cells {
      expect cell.width > 0.0 and cell.x + cell.width <= panel.x + panel.width
    }
  }

  expect column(tab, 3).first() == "+110 m" and not tab.overflows_horizontally(css("html"))
}

test "at any width, nothing in the table is cut off or has to be scrolled to" {
  set_time_limit(2m)
  tour = [Stop.home] + List.filled_by(60, i => Stop.at(if i % 2 == 0 { :h1 } else { :a6 }))
  tab = open_with(each(example, Plan {
    ..example,
    trips: [Trip { ..example.trips[0], stops: tour, returns: none }],
  }))

  for width in 320..=1440 by 35 {
    tab.resize(width, 800)
    expect tab.bounding_boxes(css("tbody td")).size == 12 * 6
    expect not tab.overflows_horizontally(
      css("html, .comparison, .comparison :has(table), tbody td")
    )
  }
}

// At 1,200 px it moves in beside her trips, where it's at its narrowest.
test "from 1,024 px up, it's a table with a line for each point and its headings in full" {
  parcel = Parcel {
    ..example.parcel,
    delivery_days: every_day,
    earliest: january(12),
    needed_by: january(1),
  }

  late = Parcel { ..parcel, may_be_late: true }
  tab = open_with(Plan { ..example, parcel: each(example.parcel, parcel, late) })
  for width in [1024, 1100, 1199, 1200, 1280, 1920] {
    tab.resize(width, 800)
    headings = tab.bounding_boxes(css("thead th"))
    cells = tab.bounding_boxes(css("tbody td"))
    expect headings.size == 6 and cells.size == 12 * 6
    for i, cell in cells {
      expect (cell.x, cell.y) == (headings[i % 6].x, cells[i - i % 6].y)
    }

    expect not tab.overflows_horizontally(
      css("html, .comparison :has(table), thead th *, tbody td")
    )
  }
}
