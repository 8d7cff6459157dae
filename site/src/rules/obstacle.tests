import ./samples { shoebox, shop, walk_home }
import ./week { Weekday, clock }

fn obstacle_in_week(point: Point, parcel: Parcel, journeys: [Journey]) -> Obstacle? {
  obstacle_at(point, parcel, journeys, journeys)
}

fn sent_back_on(days: [Weekday]) -> Obstacle { :sent_back(days.map(day => Int(day))) }

test "a point that's listed has no obstacle" {
  expect obstacle_in_week(shop, shoebox, walk_home([:tuesday], clock(10))) is none
}

test "each obstacle is told from the others" {
  walks = walk_home([:tuesday], clock(10))
  expect obstacle_in_week(shop, shoebox, []) == :no_trips
  expect obstacle_in_week(shop, Parcel { ..shoebox, delivery_days: [] }, walks) == :no_delivery_day
  expect obstacle_in_week(Point { ..shop, kind: :locker([]) }, shoebox, walks) == :too_big
  expect obstacle_in_week(shop, shoebox, walk_home([:tuesday], clock(19))) == :always_closed
  expect obstacle_in_week(shop, Parcel { ..shoebox, carry_limit: 100 }, walks) == :too_far_to_carry
}

test "just the days that fail are named, and the carry isn't blamed if more wouldn't be enough" {
  parcel = Parcel { ..shoebox, delivery_days: [:monday, :tuesday, :friday] }
  walks = walk_home([:tuesday], clock(10))
  expect obstacle_in_week(shop, parcel, walks) == sent_back_on([:tuesday, :friday])
  expect obstacle_in_week(shop, Parcel { ..parcel, carry_limit: 100 }, walks)
    == sent_back_on([:monday, :tuesday, :friday])
}
