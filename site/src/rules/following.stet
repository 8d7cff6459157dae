// Gives a journey the stops that the box goes on to afterward, which can differ from day to day. So
// the journey is followed on one day after another, and days on which the box goes the same way
// share a journey. The claims here are all steps for the proof of `journeys_of`.
import ../town/corners { Corner }
import ./onward { stops_after }
import ./trip { Journey, Trip, comes_home }
import ./week { weekday_of }

// Which days are followed. If no days off count, every week is alike, with dates or without, so one
// week stands for them all. That's quicker, and it's how an earliest date alone is proved to change
// nothing. With days off the weeks may differ, so every date that could bring her to a door between
// two days is followed. Only `days_to_follow` and `only_on` tell the two apart.
pub type Weeks = alike | differing(from: Int, to: Int)

// `alone` is the way out or the way back of `trip`, by itself, and `lasts` are the journeys that
// can take a waiting box.
pub fn followed(alone: Journey, trip: Trip, lasts: [Journey], weeks: Weeks) -> List<Journey> {
  claim every journey in result { is_followed(journey, alone, trip, lasts, weeks == :alike) }
  claim every day: Int {
    if weeks.covers(alone, day) {
      any journey in result { journey.is_made_on(day) }
    }
  }

  claim if weeks == :alike and comes_home(trip, alone.home) and not alone.days.is_empty() {
    result == [alone]
  }

  ways = days_by_way(weeks.days_to_follow(alone), trip, alone.home, lasts)
  var journeys = List<Journey>()
  for stops, days in ways {
    invariant every done, its_days in ways {
      every day: Int {
        if not _rest.has(done)
            and alone.is_made_on(day)
            and its_days.has(followed_on(day, weeks == :alike)) {
          any journey in journeys { journey.is_made_on(day) }
        }
      }
    }

    journeys.push(Journey { ..weeks.only_on(alone, days), afterward: alone.afterward + stops })
  }

  prove every day: Int {
    if weeks.covers(alone, day) {
      any journey in journeys { journey.is_made_on(day) }
    }
  } by {
    spec stand_in = followed_on(day, weeks == :alike)
    prove weeks.days_to_follow(alone).has(stand_in)
    prove ways.get(stops_after(trip, stand_in, alone.home, lasts)) is some(days)
      and days.has(stand_in)
  }

  journeys
}

// They're its days in the week of day 0, or else the dates on which it's made.
fn Weeks.days_to_follow(self, alone: Journey) -> List<Int> {
  claim every day: Int { result.has(day) == @is_to_follow(alone, day) }
  claim if self == :alike { result == alone.days.map(weekday => Int(weekday)) }

  :differing(from, to) = self else return alone.days.map(weekday => Int(weekday))
  var days = List<Int>()
  for day in from - alone.longest_lag()..to + 1 {
    if alone.is_made_on(day) { days.push(day) }
  }

  days
}

// The journey on those days of every week, or else on just those dates.
fn Weeks.only_on(self, alone: Journey, days: List<Int>) -> Journey {
  claim result == Journey { ..alone, days: result.days, dates: result.dates }
  claim if self == :alike {
    result.dates == alone.dates and result.days.size == days.size
  }

  claim if every day in days { @is_to_follow(alone, day) } {
    every day: Int {
      result.is_made_on(day)
        == (alone.is_made_on(day) and days.has(followed_on(day, self == :alike)))
    }
  }

  claim if self == :alike and days == alone.days.map(weekday => Int(weekday)) { result == alone }

  match self {
    :alike => Journey { ..alone, days: days.map(day => weekday_of(day)) }
    :differing(_, _) => Journey { ..alone, dates: :only(days) }
  }
}

// For each list of stops that the box goes on to after the trip, the days on which it does.
fn days_by_way(
  days: [Int],
  trip: Trip,
  home: Corner,
  lasts: [Journey],
) -> Map<List<Corner>, List<Int>> {
  claim every stops, its_days in result {
    not its_days.is_empty() and every day in its_days {
      days.has(day) and stops == stops_after(trip, day, home, lasts)
    }
  }

  claim every day in days {
    result.get(stops_after(trip, day, home, lasts)) is some(its_days) and its_days.has(day)
  }

  claim if comes_home(trip, home) and not days.is_empty() {
    result.size == 1 and result.get([]) == days
  }

  var ways = Map<List<Corner>, List<Int>>()
  for at, day in days {
    invariant if comes_home(trip, home) and at > 0 { ways.size == 1 and ways.get([]) == days[..at] }

    ways.get_or_insert(stops_after(trip, day, home, lasts), []).push(day)
  }

  ways
}

// `journey` is `alone` on some of the days that it's made, with the stops that come after it on
// each of those.
pub spec fn is_followed(
  journey: Journey,
  alone: Journey,
  trip: Trip,
  lasts: [Journey],
  are_weeks_alike: Bool,
) -> Bool {
  opaque
  (days, dates, afterward) = (journey.days, journey.dates, journey.afterward)
  journey == Journey { ..alone, days, dates, afterward }
    and (not are_weeks_alike or (dates == alone.dates and not days.is_empty()))
    and every day: Int {
      later = stops_after(trip, followed_on(day, are_weeks_alike), alone.home, lasts)
      if journey.is_made_on(day) {
        alone.is_made_on(day) and afterward == alone.afterward + later
      }
    }
}

// If the weeks are alike, a day's weekday in the week of day 0 stands for it.
spec fn followed_on(day: Int, are_weeks_alike: Bool) -> Int {
  if are_weeks_alike { Int(weekday_of(day)) } else { day }
}

// The journey is made on that day, and mustn't be left out on it.
pub spec fn Weeks.covers(self, alone: Journey, day: Int) -> Bool {
  alone.is_made_on(day)
    and (self is not :differing(from, to) or from - alone.longest_lag() <= day <= to)
}

spec fn Weeks.is_to_follow(self, alone: Journey, day: Int) -> Bool {
  if self == :alike {
    0 <= day < 7 and alone.days.has(weekday_of(day))
  } else {
    @covers(alone, day)
  }
}
