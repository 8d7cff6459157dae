// These trips keep near Chapel Road, where b6 to b5 is 250 m, b5 to b4 250 m, and b4 to b3 260 m.
// From b4, Baker's Row runs 240 m to a4. From there Hill Road runs 250 m to a3 and 250 m to a5.
import ./trip { Stop, Trip }
import ./week { TimeOfDay, clock }

const home = Corner.b5

fn walk(stops: List<Stop>, returns: TimeOfDay? = none) -> Trip {
  Trip { id: 1, name: "", stops, days: [:monday], pace: :walk, leaves: clock(8), returns }
}

fn visits(point: Corner, trip: Trip) -> List<Visit> { visits_to(point, trip.journeys(home)) }

test "a point that's on the way adds nothing" {
  [visit] = visits(:b4, walk([:at(:b3), :home])) else panic("there's one leg")
  expect (visit.detour, visit.arrives, visit.carry) == (0, clock(8, 3), 250)
}

test "a point off the way adds the meters out and back, and is reached later" {
  [visit] = visits(:b6, walk([:at(:b3), :home])) else panic("there's one leg")
  expect (visit.detour, visit.extra_minutes()) == (500, 7)
  expect (visit.arrives, visit.carry) == (clock(8, 9), 250)
  expect visit.stops() == [:b3, :b6, :b5]
}

test "a box that's collected on the way out is carried there and back" {
  found = visits(:b4, walk([:home, :at(:b3)], returns: clock(17)))
  expect found.map(visit => (visit.arrives, visit.carry))
    == [(clock(8, 3), 260 + 510), (clock(17, 3), 250)]
}

test "after a one-way trip, the box still has to get home" {
  expect visits(:b4, walk([:home, :at(:b3)])).map(visit => visit.carry) == [260 + 510]
}

test "the box is put down at a stop at home, though the trip goes on" {
  found = visits(:b4, walk([:at(:b3), :home, :at(:b6)]))
  expect found.map(visit => (visit.detour, visit.carry)) == [(0, 250), (500, 500 + 250)]
}

test "the way back from a night shift is on the next day" {
  found = visits(:b4, walk([:home, :at(:b3)], returns: clock(6)))
  expect found[1].arrives == 1440 + clock(6, 3)
}

test "she doesn't start back before she has got there" {
  found = visits(:b4, walk([:home, :at(:b3)], returns: clock(8, 1)))
  expect found[1].journey.leaves == clock(8, 7)
}

test "a trip that goes nowhere, or on no day, has no visits" {
  expect visits(:b4, walk([])).is_empty() and visits(:b4, walk([:home, :at(:b5)])).is_empty()
  expect visits(:b4, Trip { ..walk([:home, :at(:b3)]), days: [] }).is_empty()
}

test "a detour is the difference between the two routes" (point: Corner, trip: Trip) {
  for visit in visits(point, trip) {
    expect visit.detour == length(visit.stops()) - length(visit.journey.stops)
    expect visit.detour >= 0
    expect visit.carried_along.last() == home and visit.carry >= distance(point, home)
  }
}
