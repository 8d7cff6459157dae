// The shortest way between any two corners, worked out once, when the page is built.
import ./corners { Corner }
import ./streets { stretches }

data Way { meters: Size, first_step: Corner }

const ways: List<List<Way>> = find_ways()

// Floyd and Warshall's method: let ways pass through one more corner at a time.
fn find_ways() -> List<List<Way>> {
  var found = direct_ways()
  for via in 0..found.size {
    for from in 0..found.size {
      for to in 0..found.size {
        meters = found[from][via].meters + found[via][to].meters
        if meters < found[from][to].meters {
          found[from][to] = Way { meters, first_step: found[from][via].first_step }
        }
      }
    }
  }

  found
}

fn direct_ways() -> List<List<Way>> {
  unreached = 1_000_000
  var found = Corner.all.map(from => Corner.all.map(to => {
    Way { meters: if from == to { 0 } else { unreached }, first_step: to }
  }))

  for stretch in stretches {
    meters = stretch.from.meters_to(stretch.to)
    found[Int(stretch.from)][Int(stretch.to)].meters = meters
    found[Int(stretch.to)][Int(stretch.from)].meters = meters
  }

  found
}

// Meters along the streets.
pub fn distance(from: Corner, to: Corner) -> Size { ways[Int(from)][Int(to)].meters }

// Meters along the streets, calling at each stop in turn.
pub fn length(stops: [Corner]) -> Int {
  var meters = 0
  for i in 1..stops.size { meters += distance(stops[i - 1], stops[i]) }
  meters
}

// Every corner that's passed by someone who calls at each stop in turn.
pub fn route(stops: [Corner]) -> List<Corner> {
  var here = stops.first() else return []
  var passed: List<Corner> = [here]
  for stop in stops {
    while here != stop {
      here = ways[Int(here)][Int(stop)].first_step
      passed.push(here)
    }
  }

  passed
}
