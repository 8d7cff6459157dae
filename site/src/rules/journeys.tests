import ./example { example }
import ./week { clock, workdays }

fn with_only(trip: Trip) -> Plan { Plan { ..example, trips: [trip] } }

test "the example's journeys are its three trips, out and back" {
  journeys = journeys_of(example)
  expect journeys.map(each => (each.trip_id, each.is_way_back, each.leaves)) == [
    (1, false, clock(8)),
    (1, true, clock(17, 45)),
    (2, false, clock(19)),
    (2, true, clock(21)),
    (3, false, clock(10, 30)),
    (3, true, clock(12, 30)),
  ]

  expect (journeys[1].stops, journeys[1].days, journeys[1].pace) == ([:g2, :b5], workdays, :bike)
  expect (journeys[2].stops, journeys[2].days, journeys[2].pace)
    == ([:b5, :c2], [:wednesday], :walk)
}

// Choir is 870 m away, which is just under 11 minutes on foot.
test "a way back that's timed as she leaves starts on arrival, and a minute earlier is tomorrow's" {
  starts = [clock(19), clock(18, 59)].map(minute => {
    journeys_of(with_only(Trip { ..example.trips[1], returns: minute }))[1].leaves
  })

  expect starts == [clock(19, 11), 1440 + clock(18, 59)]
}

test "a trip isn't counted once home has moved to its only stop" {
  expect journeys_of(Plan { ..example, home: :c2 }).map(each => each.trip_id) == [1, 1, 3, 3]
}
