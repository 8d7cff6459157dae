// Otterwick's shops and lockers.
import ../rules/hours { Opening }
import ../rules/point { Compartment, HoldDays, Point }
import ../rules/size { centimeters }
import ../rules/week { TimeOfDay, Weekday, clock, every_day, workdays }
import ./corners { Corner }
import ./routes { distance }

const small = Compartment { name: "small", space: centimeters(38, 8, 64) }
const medium = Compartment { name: "medium", space: centimeters(38, 19, 64) }
const large = Compartment { name: "large", space: centimeters(38, 41, 64) }
const cube = Compartment { name: "cube", space: centimeters(35, 30, 35) }
const tall = Compartment { name: "tall", space: centimeters(30, 100, 45) }

const all_hours = open(every_day, 0, clock(24))
const not_sunday = workdays + [Weekday.saturday]

pub const points: List<Point> = [
  shop("Post Office", :b4, clock(11), 7, [
    open(not_sunday, clock(9), clock(12, 30)),
    open(workdays, clock(13, 30), clock(17, 30)),
  ]),
  shop("Bridge Books", :d3, clock(12), 1, [
    open([:tuesday, :wednesday, :friday, :saturday], clock(10), clock(17)),
    open([:thursday], clock(10), clock(20)),
  ]),
  shop("Marigold Grocer", :c3, clock(14), 5, [open(every_day, clock(7), clock(22))]),
  shop("Night Owl", :f3, clock(17), 3, [open(every_day, clock(16), clock(26))]),
  shop("Ferry Kiosk", :d5, clock(10), 4, [open(every_day, clock(7), clock(15))]),
  shop("Hill Pharmacy", :a3, clock(13), 7, [
    open(workdays, clock(8, 30), clock(18, 30)),
    open([:saturday], clock(9), clock(13)),
  ]),
  shop("Salt Hardware", :e6, clock(15), 6, [open(not_sunday, clock(7, 30), clock(17))]),
  shop("Mill Flowers", :e2, clock(10), 2, [open(not_sunday, clock(9), clock(18))]),
  locker("Tanner's Lockers", :c4, clock(13), 2, all_hours, [small, cube]),
  locker("Station Lockers", :g1, clock(9), 3, all_hours, [small, medium, large]),
  locker("Green Lockers", :c1, clock(16), 2, all_hours, [small, medium]),
  locker("Park Lockers", :g4, clock(12), 3, open(every_day, clock(6), clock(21)), [medium, tall]),
]

pub fn nearest_point(home: Corner) -> Point {
  points.min_by(point => distance(home, point.corner)) else panic("the town has points")
}

fn open(days: [Weekday], opens: TimeOfDay, closes: Int) -> Opening {
  Opening { days, opens, closes }
}

fn shop(
  name: Str,
  corner: Corner,
  ready_from: TimeOfDay,
  hold_days: HoldDays,
  hours: [Opening],
) -> Point {
  Point { name, corner, kind: :shop, hours, ready_from, hold_days }
}

fn locker(
  name: Str,
  corner: Corner,
  ready_from: TimeOfDay,
  hold_days: HoldDays,
  opening: Opening,
  compartments: [Compartment],
) -> Point {
  Point { name, corner, kind: :locker(compartments), hours: [opening], ready_from, hold_days }
}

test "each point has a name and a corner of its own" {
  expect Set.of(points.map(point => point.name)).size == points.size
  expect Set.of(points.map(point => point.corner)).size == points.size
}
