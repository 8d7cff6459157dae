import ./calendar { DaysOff, day_for }
import ./example { example }
import ./samples { january }
import ./week { clock, every_day, workdays }

fn with_only(trip: Trip) -> Plan { Plan { ..example, trips: [trip] } }

test "the example's journeys are its three trips, out and back" {
  journeys = journeys_of(example)
  expect journeys.map(each => (each.trip_id, each.is_way_back, each.leaves)) == [
    (1, false, clock(8)),
    (1, true, clock(17, 45)),
    (2, false, clock(19)),
    (2, true, clock(21)),
    (3, false, clock(10, 30)),
    (3, true, clock(12, 30)),
  ]

  expect (journeys[1].stops, journeys[1].days, journeys[1].pace) == ([:g2, :b5], workdays, :bike)
  expect (journeys[2].stops, journeys[2].days, journeys[2].pace)
    == ([:b5, :c2], [:wednesday], :walk)
}

// Choir is 870 m away, which is just under 11 minutes on foot.
test "a way back that's timed as she leaves starts on arrival, and a minute earlier is tomorrow's" {
  starts = [clock(19), clock(18, 59)].map(minute => {
    journeys_of(with_only(Trip { ..example.trips[1], returns: minute }))[1].leaves
  })

  expect starts == [clock(19, 11), 1440 + clock(18, 59)]
}

test "a trip isn't counted once home has moved to its only stop" {
  expect journeys_of(Plan { ..example, home: :c2 }).map(each => each.trip_id) == [1, 1, 3, 3]
}

// She rides to work every day, and on to the gym on Tuesdays and Fridays.
fn with_gym_twice_a_week() -> Plan {
  work = Trip { ..example.trips[0], stops: [:home, :at(:e5)], days: every_day, returns: none }
  gym = Trip {
    ..work,
    id: 2,
    stops: [:at(:e5), :at(:f4)],
    days: [:tuesday, :friday],
    leaves: clock(17),
  }

  Plan { ..example, trips: [work, gym] }
}

test "days on which the box goes the same way share a journey" {
  to_work = journeys_of(with_gym_twice_a_week()).filter(each => each.trip_id == 1)
  expect to_work.map(each => (each.days.size, each.afterward.size)) == [(5, 0), (2, 1)]
}

test "with days off, dates on which the box goes the same way share a journey" {
  var plan = with_gym_twice_a_week()
  plan.parcel.earliest = january(12)
  plan.trips[1].days_off = [DaysOff { first: january(15), last: january(19) }]
  [by_gym, no_further] =
    journeys_of(plan).filter(each => each.trip_id == 1) else panic("there are two ways")
  expect by_gym.afterward == [:f4] and no_further.afterward.is_empty()
  for day in 12..=31 {
    goes_on = [12, 22, 26, 29].has(day)
    expect by_gym.is_made_on(day_for(january(day))) == goes_on
    expect no_further.is_made_on(day_for(january(day))) != goes_on
  }
}
