// The page opens on somebody's week, in which the nearest shop is no use.
import ./parcel { Parcel }
import ./plan { Plan }
import ./size { centimeters }
import ./trip { Trip }
import ./week { clock, workdays }

pub const example = Plan {
  home: :b5,
  trips: [
    Trip {
      id: 1,
      name: "Work",
      stops: [:home, :at(:g2)],
      days: workdays,
      pace: :bike,
      leaves: clock(8),
      returns: clock(17, 45),
    },
    Trip {
      id: 2,
      name: "Choir",
      stops: [:home, :at(:c2)],
      days: [:wednesday],
      pace: :walk,
      leaves: clock(19),
      returns: clock(21),
    },
    Trip {
      id: 3,
      name: "Park",
      stops: [:home, :at(:g5)],
      days: [:sunday],
      pace: :walk,
      leaves: clock(10, 30),
      returns: clock(12, 30),
    },
  ],
  parcel: Parcel {
    size: centimeters(45, 18, 30),
    delivery_days: [:tuesday, :wednesday, :thursday],
  },
}
