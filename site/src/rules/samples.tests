// Plain values for the rules' tests to vary. Home is at b5, and b4 is 250 m up Chapel Road, halfway
// to b3. That's just over 3 minutes on foot from either end.
import time
import ../town/corners { Corner }
import ./calendar { Date }
import ./hours { Opening }
import ./parcel { Parcel }
import ./point { Point }
import ./size { centimeters }
import ./trip { Journey, Trip }
import ./week { TimeOfDay, Weekday, clock, every_day }

pub const shop = Point {
  name: "Shop",
  corner: :b4,
  kind: :shop,
  hours: [Opening { days: every_day, opens: clock(9), closes: clock(18) }],
  ready_from: clock(12),
  hold_days: 2,
}

pub const shoebox = Parcel { size: centimeters(33, 12, 21), delivery_days: [:monday] }

// A walk home from b3.
pub fn walk_home(days: List<Weekday>, leaves: TimeOfDay) -> List<Journey> {
  trip = Trip {
    id: 1,
    name: "",
    stops: [:at(:b3), :home],
    days,
    pace: :walk,
    leaves,
    returns: none,
  }

  trip.journeys(Corner.b5)
}

pub fn date(text: Str) -> Date {
  time.Date.parse(text) else panic("it's written as 2027-01-12")
}

pub fn january(day: Int) -> Date { date("2027-01-{day.zero_pad(2)}") }
