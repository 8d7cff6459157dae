import ./trip { Stop }
import ./week { TimeOfDay, Weekday, clock, every_day }

const home = Corner.b5
const office = Stop.at(:e5)
const gym = Stop.at(:f4)

const to_work = ride([:home, office], clock(8, 30))

fn ride(stops: List<Stop>, leaves: TimeOfDay, returns: TimeOfDay? = none) -> Trip {
  Trip { id: 1, name: "", stops, days: every_day, pace: :bike, leaves, returns }
}

// Where the box goes after the first of the trips.
fn after(trips: [Trip], day: Weekday = :monday) -> List<Corner> {
  stops_after(trips[0], Int(day), home, last_journeys(trips, home))
}

test "the box takes the first to set out, and of two in one minute the first in the list" {
  (direct, by_gym) = (ride([office, :home], clock(17)), ride([office, gym, :home], clock(17)))
  expect after([to_work, direct, by_gym]) == [:b5]
  expect after([to_work, by_gym, direct]) == [:f4, :b5]
  expect after([to_work, direct, Trip { ..by_gym, leaves: clock(16, 59) }]) == [:f4, :b5]
}

test "a journey has to set out later than the one before it, though she needn't have got there" {
  expect after([to_work, ride([office, gym], clock(8, 30))]).is_empty()
  expect after([to_work, ride([office, gym], clock(8, 31))]) == [:f4]
}

test "the box isn't taken on a way out, a round, or a trip that isn't counted" {
  expect after([to_work, ride([office, gym], clock(12), returns: clock(13))]).is_empty()
  expect after([to_work, ride([office, :home, office], clock(12))]).is_empty()
  expect after([to_work, Trip { ..ride([office, gym], clock(12)), days: [] }]).is_empty()
}

test "a way back takes the box, even from a night shift that began the week before" {
  night = Trip { ..ride([gym, office], clock(22), returns: clock(9)), days: [:sunday] }
  expect after([to_work, night]) == [:f4]
  expect after([to_work, night], day: :sunday).is_empty()
}

test "a box that's collected on Sunday goes on with Monday's trip" {
  early = Trip { ..ride([office, gym], clock(6)), days: [:monday] }
  expect after([to_work, early], day: :sunday) == [:f4] and after([to_work, early]).is_empty()
}

test "after a there-and-back trip, it's later than the way back, and within a day of the way out" {
  lunch = ride([office, gym], clock(12), returns: clock(13))
  expect after([lunch, ride([office, :home], clock(12, 30))]).is_empty()
  expect after([lunch, ride([office, :home], clock(13, 1))]) == [:b5]
  expect after([lunch, ride([office, :home], clock(11, 59))]) == [:b5]
}
