// The shortest way between any two corners, worked out once, when the page is built.
import ./corners { Corner }
import ./streets { stretches }

// No two corners are further apart than this many meters.
pub const farthest = 5000

data Way { meters: Size, first_step: Corner }

// The build checks this for every three corners, so that proofs can rely on it.
type Ways = List<List<Way>>
  where every from in 0..it.size {
    it[from].size == it.size and every via in 0..it.size {
      every to in 0..it.size { is_sound(it, from, via, to) }
    }
  }

const ways: Ways = find_ways()

// A way is as long in both directions, and is never shortened by calling somewhere.
fn is_sound(table: [List<Way>], from: Int, via: Int, to: Int) -> Bool {
  direct = table[from][to].meters
  (direct == 0) == (from == to)
    and direct <= farthest
    and direct == table[to][from].meters
    and direct <= table[from][via].meters + table[via][to].meters
}

// Floyd and Warshall's method: let ways pass through one more corner at a time.
fn find_ways() -> List<List<Way>> {
  var found = direct_ways()
  for via in 0..found.size {
    for from in 0..found.size {
      for to in 0..found.size {
        meters = found[from][via].meters + found[via][to].meters
        if meters < found[from][to].meters {
          found[from][to] = Way { meters, first_step: found[from][via].first_step }
        }
      }
    }
  }

  found
}

fn direct_ways() -> List<List<Way>> {
  unreached = 1_000_000
  var found = Corner.all.map(from => Corner.all.map(to => {
    Way { meters: if from == to { 0 } else { unreached }, first_step: to }
  }))

  for stretch in stretches {
    meters = stretch.from.meters_to(stretch.to)
    found[Int(stretch.from)][Int(stretch.to)].meters = meters
    found[Int(stretch.to)][Int(stretch.from)].meters = meters
  }

  found
}

// Meters along the streets.
pub fn distance(from: Corner, to: Corner) -> Size {
  claim never panics
  claim (result == 0) == (from == to)
  claim result <= farthest

  proof sound_at(ways, Int(from), Int(to), Int(to))
  ways[Int(from)][Int(to)].meters
}

// The distances from each stop to the next, added up.
pub spec fn meters_along(stops: [Corner]) -> Int {
  claim result >= 0

  if stops.size < 2 { return 0 }
  last = stops.size - 1
  meters_along(stops[..last]) + distance(stops[last - 1], stops[last])
}

// Meters along the streets, calling at each stop in turn.
pub fn length(stops: [Corner]) -> Int {
  claim result == meters_along(stops)

  var meters = 0
  for i in 1..stops.size { meters += distance(stops[i - 1], stops[i]) }
  meters
}

pub proof fn distances_are_sound(from: Corner, via: Corner, to: Corner) {
  claim distance(from, to) == distance(to, from)
  claim distance(from, to) <= distance(from, via) + distance(via, to)

  sound_at(ways, Int(from), Int(via), Int(to))
}

proof fn sound_at(table: Ways, from: Int, via: Int, to: Int) {
  require 0 <= from < table.size, 0 <= via < table.size, 0 <= to < table.size
  claim is_sound(table, from, via, to)
}

// A route can be measured in two parts, which meet at any of its stops.
pub proof fn splits_at(stops: [Corner], index: Int) {
  require 0 <= index < stops.size
  claim meters_along(stops) == meters_along(stops[..index + 1]) + meters_along(stops[index..])
}

// No route is shorter than the distance between its ends.
pub proof fn is_no_short_cut(stops: [Corner]) {
  require stops.size > 0
  claim meters_along(stops) >= distance(stops[0], stops[stops.size - 1])

  last = stops.size - 1
  distances_are_sound(stops[0], stops[max(last - 1, 0)], stops[last])
  if last > 0 { is_no_short_cut(stops[..last]) }
}

// A route has no length just when all its stops are at one corner.
pub proof fn is_zero_only_in_place(stops: [Corner]) {
  claim (meters_along(stops) == 0) == every stop in stops { stop == stops[0] }

  if stops.size < 2 { return }
  last = stops.size - 1
  is_zero_only_in_place(stops[..last])
}

// Every corner that's passed by someone who calls at each stop in turn.
pub fn route(stops: [Corner]) -> List<Corner> {
  var here = stops.first() else return []
  var passed: List<Corner> = [here]
  for stop in stops {
    while here != stop {
      here = ways[Int(here)][Int(stop)].first_step
      passed.push(here)
    }
  }

  passed
}
