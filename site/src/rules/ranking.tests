import ./point { Compartment }
import ./samples { shoebox, shop, walk_home }
import ./size { centimeters }
import ./week { clock }

fn names(offers: [Offer]) -> List<Text> { offers.map(offer => offer.point.name) }

test "one delivery day without a chance rules a point out" {
  walks = walk_home([:wednesday], clock(10))
  expect offer_from(shop, Parcel { ..shoebox, delivery_days: [:monday, :tuesday] }, walks)
    is not none

  // On Wednesday she's there before the van, and it's a week until she's back.
  expect offer_from(shop, Parcel { ..shoebox, delivery_days: [:monday, :wednesday] }, walks) is none
}

test "a locker is listed only if one of its compartments takes the box" {
  small = Compartment { name: "small", space: centimeters(38, 8, 64) }
  tall = Compartment { name: "tall", space: centimeters(12, 40, 25) }
  walks = walk_home([:tuesday], clock(10))
  expect offer_from(Point { ..shop, kind: :locker([small]) }, shoebox, walks) is none
  expect offer_from(Point { ..shop, kind: :locker([small, tall]) }, shoebox, walks) is not none
}

test "nothing is listed without a delivery day, or without a trip" {
  walks = walk_home([:tuesday], clock(10))
  expect rank([shop], Parcel { ..shoebox, delivery_days: [] }, walks).is_empty()
  expect rank([shop], shoebox, []).is_empty()
}

test "the smallest detour comes first, and a tie goes to the shorter carry" {
  points = [
    Point { ..shop, name: "Past home", corner: :b6 },
    Point { ..shop, name: "At the start", corner: :b3 },
    Point { ..shop, name: "Halfway", corner: :b4 },
  ]

  ranked = rank(points, shoebox, walk_home([:tuesday], clock(10)))
  expect names(ranked) == ["Halfway", "At the start", "Past home"]
  expect ranked.map(offer => (offer.detour, offer.carry)) == [(0, 250), (0, 510), (500, 250)]
}

test "a point is judged by its worst delivery day" {
  [tuesday] = walk_home([:tuesday], clock(10)) else panic("it's one way")
  friday = Journey { ..tuesday, days: [:friday], stops: [:b6, :b5] }
  parcel = Parcel { ..shoebox, delivery_days: [:monday, :thursday] }
  offer = offer_from(shop, parcel, [tuesday, friday]) else panic("both days work")
  expect offer.pickups.map(pickup => pickup.chance.visit.detour) == [0, 500]
  expect offer.detour == 500
}
