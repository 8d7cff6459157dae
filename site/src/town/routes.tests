// There's only one town, so these try every pair of its corners.
import ./streets { Stretch }

test "every route keeps to the streets, and is as long as its distance says" {
  for from in Corner.all {
    for to in Corner.all {
      passed = route([from, to])
      expect passed.first() == from and passed.last() == to
      var meters = 0
      for i in 1..passed.size {
        (a, b) = (passed[i - 1], passed[i])
        expect stretches.has(Stretch { from: a, to: b })
          or stretches.has(Stretch { from: b, to: a })
        meters += a.meters_to(b)
      }

      expect meters == distance(from, to)
    }
  }
}

// If there were a shorter way, one of its stretches would break this.
test "no street offers a short cut" {
  for to in Corner.all {
    expect distance(to, to) == 0
    for stretch in stretches {
      gain = distance(stretch.from, to) - distance(stretch.to, to)
      expect gain.abs() <= stretch.from.meters_to(stretch.to)
    }
  }
}

test "neighbors across the river have to go round by a bridge" {
  expect Corner.d4.meters_to(:e4) == 270
  expect route([:d4, :e4]) == [:d4, :d3, :e3, :e4]
  expect distance(:d4, :e4) == 250 + 260 + 230
}

test "a route calls at its stops in order, even if it doubles back" {
  expect route([:b5, :b3, :b3, :b4]) == [:b5, :b4, :b3, :b4]
  expect length([:b5, :b3, :b3, :b4]) == 250 + 260 + 260
  expect route([]).is_empty() and length([]) == 0
}

// The page shows kilometers to two places, and says that this rounds nothing away.
test "every distance is a whole number of tens of meters" {
  expect Corner.all.all(from => Corner.all.all(to => distance(from, to) % 10 == 0))
}
