import ./samples { shoebox, shop, walk_home }
import ./week { clock }

test "a point that's listed has no obstacle" {
  expect obstacle_at(shop, shoebox, walk_home([:tuesday], clock(10))) is none
}

test "each obstacle is told from the others" {
  walks = walk_home([:tuesday], clock(10))
  expect obstacle_at(shop, shoebox, []) == :no_trips
  expect obstacle_at(shop, Parcel { ..shoebox, delivery_days: [] }, walks) == :no_delivery_day
  expect obstacle_at(Point { ..shop, kind: :locker([]) }, shoebox, walks) == :too_big
  expect obstacle_at(shop, shoebox, walk_home([:tuesday], clock(19))) == :always_closed
  expect obstacle_at(shop, Parcel { ..shoebox, carry_limit: 100 }, walks) == :too_far_to_carry
}

test "only the days that fail are named, and the carry isn't blamed for them" {
  parcel = Parcel { ..shoebox, delivery_days: [:monday, :tuesday, :friday], carry_limit: 100 }
  expect obstacle_at(shop, parcel, walk_home([:tuesday], clock(10)))
    == :sent_back([:tuesday, :friday])
}
