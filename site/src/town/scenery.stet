// What's on the plan just to be looked at: the river, the parks and the houses. No rule depends on
// any of it. The houses and trees are scattered from a fixed seed, when the page is built.
import random
import ./corners { Corner, plan_height, plan_width }
import ./streets { stretches }

pub data Spot { x: F64, y: F64 }

pub const river: List<Spot> = [
  spot(1000, -80), spot(1030, 140), spot(1032, 370), spot(990, 625), spot(1022, 865),
  spot(1115, 1115), spot(1145, 1370), spot(1090, 1860),
]

pub const parks: List<List<Corner>> = [
  [:b2, :c1, :d1, :d2, :c2],
  [:f4, :g4, :h4, :h5, :h6, :f6, :f5],
]

pub const pond = spot(1620, 1265)

// These two are SVG paths.
pub const houses: Text = draw_houses()
pub const trees: Text = draw_trees()

fn spot(x: Int, y: Int) -> Spot { Spot { x: F64(x), y: F64(y) } }

pub fn spot_of(corner: Corner) -> Spot { spot(corner.x, corner.y) }

pub fn Spot.gap(self, other: Spot) -> F64 { (@x - other.x).hypot(@y - other.y) }

pub fn Spot.text(self) -> Text { "{@x.to_fixed(0)} {@y.to_fixed(0)}" }

// The spot that's `along` meters toward `target` from here, and then `aside` meters to the right.
pub fn Spot.toward(self, target: Spot, along: F64, aside: F64 = 0.0) -> Spot {
  (east, south) = ((target.x - @x) / @gap(target), (target.y - @y) / @gap(target))
  Spot { x: @x + east * along - south * aside, y: @y + south * along + east * aside }
}

fn Spot.gap_to_line(self, from: Spot, to: Spot) -> F64 {
  along = ((@x - from.x) * (to.x - from.x) + (@y - from.y) * (to.y - from.y)) / from.gap(to)
  @gap(from.toward(to, along.clamp(0.0, from.gap(to))))
}

fn Spot.is_clear_of_streets(self, room: F64) -> Bool {
  stretches.all(stretch => @gap_to_line(spot_of(stretch.from), spot_of(stretch.to)) > room)
}

fn Spot.is_on_riverbank(self) -> Bool {
  for i in 1..river.size {
    if @gap_to_line(river[i - 1], river[i]) < 110.0 { return true }
  }

  false
}

// A line that runs west from inside a shape crosses its edge an odd number of times.
fn Spot.is_in(self, shape: [Corner]) -> Bool {
  var is_inside = false
  for i, corner in shape {
    (a, b) = (spot_of(corner), spot_of(shape[(i + 1) % shape.size]))
    if (a.y > @y) != (b.y > @y) and a.x + (@y - a.y) / (b.y - a.y) * (b.x - a.x) < @x {
      is_inside = not is_inside
    }
  }

  is_inside
}

fn Spot.is_in_park(self) -> Bool { parks.any(park => @is_in(park)) }

fn draw_houses() -> Text {
  var dice = random.new(7), built = List<Spot>(), path = ""
  for stretch in stretches {
    (a, b) = (spot_of(stretch.from), spot_of(stretch.to))
    for (from, to) in [(a, b), (b, a)] {
      var along = 30.0
      while along < from.gap(to) {
        (width, depth) = (26.0 + 16.0 * dice.float(), 28.0 + 16.0 * dice.float())
        middle = from.toward(to, along + width / 2.0, aside: 34.0 + depth / 2.0)
        if can_build_at(middle, built) and dice.below(10) > 0 {
          built.push(middle)
          path.add(draw_house(from, to, along, width, depth))
        }

        along += width + 8.0
      }
    }
  }

  path
}

fn can_build_at(middle: Spot, built: [Spot]) -> Bool {
  built.all(other => other.gap(middle) > 40.0)
    and middle.is_clear_of_streets(46.0)
    and not middle.is_on_riverbank()
    and not middle.is_in_park()
}

fn draw_house(from: Spot, to: Spot, along: F64, width: F64, depth: F64) -> Text {
  walls = [(0.0, 0.0), (width, 0.0), (width, depth), (0.0, depth)].map(
    ((ahead, back)) => from.toward(to, along + ahead, aside: 34.0 + back).text()
  )
  "M{walls.join("L")}Z"
}

// Each tree is a line of no length, which a round cap turns into a dot.
fn draw_trees() -> Text {
  var dice = random.new(3), planted = List<Spot>()
  for _ in 0..1500 {
    tree = spot(dice.below(plan_width), dice.below(plan_height))
    has_room = tree.gap(pond) > 105.0 and planted.all(other => other.gap(tree) > 42.0)
    if has_room and tree.is_in_park() and tree.is_clear_of_streets(40.0) { planted.push(tree) }
  }

  planted.map(tree => "M{tree.text()}h0").join("")
}
