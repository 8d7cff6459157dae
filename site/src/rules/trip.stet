// The trips that someone makes every week, and the one-way journeys that they're made of.
import ../town/corners { Corner }
import ../town/routes { farthest, is_zero_only_in_place, length, meters_along }
import ./calendar { Dates, DaysOff }
import ./week { TimeOfDay, Weekday, day_of, minutes_a_day, weekday_of }

pub type Speed = Int where it > 0

pub table Pace | label: Str | meters_a_minute: Speed {
  walk         | "On foot"  | 80
  bike         | "By bike"  | 250
}

// Home is a stop of its own, so that trips follow it when it's moved.
pub type Stop = home | at(Corner)

pub fn Stop.corner(self, home: Corner) -> Corner {
  match self {
    :home => home
    :at(corner) => corner
  }
}

pub data Trip {
  key id: Int,
  name: Text,
  stops: List<Stop>,
  days: List<Weekday>,
  pace: Pace,
  leaves: TimeOfDay,
  // When she starts back along the same stops, if she does.
  returns: TimeOfDay?,
  // Those that are for this trip alone. They're kept here so that they go when it does.
  days_off: List<DaysOff> = [],
}

pub data Journey {
  trip_id: Int,
  is_way_back: Bool,
  stops: List<Corner>,
  pace: Pace,
  // The days on which the trip begins. `leaves` counts from the start of such a day, so it's over
  // 24 hours for the way back from a night shift.
  days: List<Weekday>,
  leaves: Int,
  // Which of those days it's really made on.
  dates: Dates,
  // The marked stops that a box goes on to once this journey is over, on any of those days.
  afterward: List<Corner>,
  home: Corner,
}

// She makes it on the trip that begins on `day`.
pub fn Journey.is_made_on(self, day: Int) -> Bool { @days.has(weekday_of(day)) and @dates.has(day) }

// The most days after its trip begins that it could bring her to any door.
pub fn Journey.longest_lag(self) -> Int {
  day_of(@leaves + (length(@stops) + farthest).floor_div(@pace.meters_a_minute))
}

// The corners that the trip takes her to, in order.
pub spec fn corners_on(trip: Trip, home: Corner) -> [Corner] {
  trip.stops.map(stop => if stop is :at(corner) { corner } else { home })
}

// It's made on some day, and takes her to at least two different corners.
pub spec fn should_be_counted(trip: Trip, home: Corner) -> Bool {
  corners = corners_on(trip, home)
  not trip.days.is_empty() and any corner in corners { corner != corners[0] }
}

// She's at home when it's over.
pub spec fn comes_home(trip: Trip, home: Corner) -> Bool {
  corners = corners_on(trip, home)
  home == if trip.returns is none { corners.last() } else { corners.first() }
}

// By this minute, the clock has shown the time that she gave for starting back, and she has had
// time to get there.
spec fn may_start_back(trip: Trip, home: Corner, minute: Int) -> Bool {
  given = trip.returns else return false
  since_leaving = minute - trip.leaves
  since_leaving >= (given - trip.leaves).floor_mod(minutes_a_day)
    and since_leaving * trip.pace.meters_a_minute >= meters_along(corners_on(trip, home))
}

spec fn is_part_of(journey: Journey, trip: Trip, home: Corner) -> Bool {
  journey.trip_id == trip.id
    and journey.days == trip.days
    and journey.dates == :all_but(trip.days_off)
    and journey.pace == trip.pace
    and journey.home == home
}

pub spec fn is_way_out(journey: Journey, trip: Trip, home: Corner) -> Bool {
  corners = corners_on(trip, home)
  is_part_of(journey, trip, home)
    and not journey.is_way_back
    and journey.stops == corners
    and journey.leaves == trip.leaves
    and journey.afterward == if trip.returns is none { [] } else { corners.reversed() }
}

pub spec fn is_way_back(journey: Journey, trip: Trip, home: Corner) -> Bool {
  is_part_of(journey, trip, home)
    and journey.is_way_back
    and journey.stops == corners_on(trip, home).reversed()
    and may_start_back(trip, home, journey.leaves)
    and not may_start_back(trip, home, journey.leaves - 1)
    and journey.afterward.is_empty()
}

pub fn Trip.corners(self, home: Corner) -> List<Corner> {
  claim result == corners_on(self, home)

  @stops.map(stop => stop.corner(home))
}

// Adding the corner that the trip already ends at does nothing, so a double click is harmless.
pub fn Trip.add_stop(edit self, corner: Corner, home: Corner) {
  if @corners(home).last() == corner { return }
  @stops.push(if corner == home { :home } else { :at(corner) })
}

// A trip that goes nowhere or on no day, as one that's still being drawn may, isn't counted.
pub fn Trip.is_counted(self, home: Corner) -> Bool {
  claim result == should_be_counted(self, home)

  proof is_zero_only_in_place(@corners(home))
  length(@corners(home)) > 0 and not @days.is_empty()
}

// When she reaches the last stop, rounded up to a whole minute.
pub fn Trip.arrives(self, home: Corner) -> Int {
  @leaves + length(@corners(home)).ceil_div(@pace.meters_a_minute)
}

// A time before she set out means the next day. She can't start back until she has got there.
pub fn Trip.starts_back(self, home: Corner) -> Int? {
  claim (result is none) == (@returns is none)
  claim if result is some(moment) { moment >= @arrives(home) }
  claim if result is some(moment) {
    may_start_back(self, home, moment) and not may_start_back(self, home, moment - 1)
  }

  returns = try @returns
  max(if returns < @leaves { returns + minutes_a_day } else { returns }, @arrives(home))
}

// The trip by itself. following.stet adds what follows it.
pub fn Trip.journeys(self, home: Corner) -> List<Journey> {
  claim result.size
    == if not should_be_counted(self, home) { 0 } else if @returns is none { 1 } else { 2 }
  claim if result.size > 0 { is_way_out(result[0], self, home) }
  claim if result.size > 1 { is_way_back(result[1], self, home) }

  if not @is_counted(home) { return [] }
  stops = @corners(home)
  out = Journey {
    trip_id: @id,
    is_way_back: false,
    stops,
    pace: @pace,
    days: @days,
    leaves: @leaves,
    dates: :all_but(@days_off),
    afterward: [],
    home,
  }

  leaves = @starts_back(home) else return [out]
  back = Journey { ..out, is_way_back: true, stops: stops.reversed(), leaves }
  [Journey { ..out, afterward: back.stops }, back]
}
