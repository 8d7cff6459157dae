// Where the names on the map go, so that none covers another.
import ../rules/plan { Plan }
import ../rules/point { Point }
import ../town/corners { Corner, plan_height }
import ../town/points { points }
import ./words

// The middle of a name, and the room that it takes on the plan.
pub data Label { x: Int, y: Int, width: Int }

const line_height = 42

// How far below its pin a point's name is. The house takes more room than a stop's ring does.
const pin_drop = 44
const pin_drop_at_home = 62

pub fn pin_label(point: Point, home: Corner) -> Label {
  (east, south) = nudge_at(point.corner)
  drop = if point.corner == home { pin_drop_at_home } else { pin_drop + south }
  Label { x: point.corner.x + east, y: point.corner.y + drop, width: width_of(point.name) }
}

// Some names are moved a little, away from the plan's edge, a neighbor's name or a street's.
table nudge_at(corner: Corner) -> (Int, Int) {
  :a3  => (40, 0)
  :c3  => (-25, 0)
  :d3  => (25, 0)
  :e6  => (0, 8)
  :g1  => (0, -12)
  :g4  => (0, -6)
  else => (0, 0)
}

// Home and the stops can be on any corner, so their names give way to the points' and to earlier
// ones. Each number is how far below its marker a name goes.
pub data Drops { home: Int, trips: Map<Int, Int> }

pub fn marker_drops(plan: Plan) -> Drops {
  var taken = points.map(point => pin_label(point, plan.home))
  var drops = Drops { home: place("Home", plan.home, 64, edit taken), trips: Map() }
  for trip in plan.trips {
    last = trip.stops.last_where(stop => stop != :home) else continue
    drops.trips[trip.id] = place(words.trip_name(trip), last.corner(plan.home), 50, edit taken)
  }

  drops
}

// Takes the nearest line that's free, below the corner or above it. If many trips end at one corner
// there may be none, and the name stays in its usual place.
fn place(name: Str, corner: Corner, usual: Int, edit taken: List<Label>) -> Int {
  width = width_of(name)
  drops = List.filled_by(16, step => usual + step * 10).flat_map(drop => [drop, -drop])
  for drop in drops {
    label = Label { x: corner.x, y: corner.y + drop, width }
    if not (line_height / 2 <= label.y <= plan_height - line_height / 2) { continue }
    if taken.any(other => label.overlaps(other)) { continue }
    if points.any(point => label.overlaps_pin(point)) { continue }
    taken.push(label)
    return drop
  }

  usual
}

fn Label.overlaps(self, other: Label) -> Bool {
  2 * (@x - other.x).abs() < @width + other.width and (@y - other.y).abs() < line_height
}

fn Label.overlaps_pin(self, point: Point) -> Bool {
  2 * (@x - point.corner.x).abs() < @width + 80 and -125 < @y - point.corner.y < line_height / 2
}

// The font is the device's own, so this errs on the wide side.
fn width_of(name: Str) -> Int {
  var width = 0
  for letter in name.chars {
    width += match letter {
      ' ' | 'f' | 'i' | 'j' | 'l' | 'r' | 't' => 15
      'm' | 'w' => 33
      'a'..='z' | '0'..='9' => 22
      else => 35
    }
  }

  width
}
