// The trips that someone makes every week, and the one-way journeys that they're made of.
import ../town/corners { Corner }
import ../town/routes { length }
import ./week { TimeOfDay, Weekday, minutes_a_day }

pub type Speed = Int where it > 0

pub table Pace | label: Str | meters_a_minute: Speed {
  walk         | "On foot"  | 80
  bike         | "By bike"  | 250
}

// Home is a stop of its own, so that trips follow it when it's moved.
pub type Stop = home | at(Corner)

pub fn Stop.corner(self, home: Corner) -> Corner {
  match self {
    :home => home
    :at(corner) => corner
  }
}

pub data Trip {
  key id: Int,
  name: Text,
  stops: List<Stop>,
  days: List<Weekday>,
  pace: Pace,
  leaves: TimeOfDay,
  // When she starts back along the same stops, if she does.
  returns: TimeOfDay?,
}

pub data Journey {
  trip_id: Int,
  is_way_back: Bool,
  stops: List<Corner>,
  pace: Pace,
  // The days on which the trip begins. `leaves` counts from the start of such a day, so it's over
  // 24 hours for the way back from a night shift.
  days: List<Weekday>,
  leaves: Int,
  // The stops that she goes on to once this journey is over, which end at home.
  afterward: List<Corner>,
}

pub fn Trip.corners(self, home: Corner) -> List<Corner> { @stops.map(stop => stop.corner(home)) }

// Adding the corner that the trip already ends at does nothing, so a double click is harmless.
pub fn Trip.add_stop(edit self, corner: Corner, home: Corner) {
  if @corners(home).last() == corner { return }
  @stops.push(if corner == home { :home } else { :at(corner) })
}

// A trip that's still being drawn, and goes nowhere or on no day, can't be used to collect.
pub fn Trip.is_complete(self, home: Corner) -> Bool {
  length(@corners(home)) > 0 and not @days.is_empty()
}

// When she reaches the last stop, rounded up to a whole minute.
pub fn Trip.arrives(self, home: Corner) -> Int {
  @leaves + length(@corners(home)).ceil_div(@pace.meters_a_minute)
}

// A time before she set out means the next day. She can't start back until she has got there.
pub fn Trip.starts_back(self, home: Corner) -> Int? {
  claim (result is none) == (@returns is none)
  claim if result is some(moment) { moment >= @arrives(home) }

  returns = try @returns
  max(if returns < @leaves { returns + minutes_a_day } else { returns }, @arrives(home))
}

pub fn Trip.journeys(self, home: Corner) -> List<Journey> {
  if not @is_complete(home) { return [] }
  stops = @corners(home)
  out = Journey {
    trip_id: @id,
    is_way_back: false,
    stops,
    pace: @pace,
    days: @days,
    leaves: @leaves,
    afterward: [home],
  }

  leaves = @starts_back(home) else return [out]
  back = Journey { ..out, is_way_back: true, stops: stops.reversed(), leaves }
  [Journey { ..out, afterward: back.stops + [home] }, back]
}
