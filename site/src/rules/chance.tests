import ./calendar { day_for }
import ./hours { Opening }
import ./samples { january, shoebox, shop, walk_home }
import ./trip { Journey }
import ./visit { visits_to }
import ./week { Weekday, clock, every_day }

fn best_moment(
  point: Point,
  delivery: Weekday,
  journeys: [Journey],
  parcel: Parcel = shoebox,
) -> Int? {
  best_chance(point, parcel, parcel.due_on(delivery), visits_to(point.corner, journeys))?.moment()
}

test "hours are checked when she arrives, and not when she sets out" {
  expect best_moment(shop, :monday, walk_home([:tuesday], clock(17, 56))) == 1440 + clock(17, 59)
  expect best_moment(shop, :monday, walk_home([:tuesday], clock(17, 57))) is none
  expect best_moment(shop, :monday, walk_home([:tuesday], clock(8, 57))) == 1440 + clock(9)
}

test "the detour itself can make her too late" {
  expect best_moment(Point { ..shop, corner: :b6 }, :monday, walk_home([:tuesday], clock(17, 56)))
    is none
}

test "a parcel can't be collected before the van has been" {
  expect best_moment(shop, :monday, walk_home([:monday], clock(11, 56))) is none
  expect best_moment(shop, :monday, walk_home([:monday], clock(11, 57))) == clock(12)
}

test "a parcel is there on its last day, and gone the day after" {
  expect best_moment(shop, :monday, walk_home([:wednesday], clock(10))) is not none
  expect best_moment(shop, :monday, walk_home([:thursday], clock(10))) is none
}

test "a parcel that comes at the weekend waits for next week's trips" {
  expect best_moment(shop, :sunday, walk_home([:tuesday], clock(10))) == 8 * 1440 + clock(10, 3)
}

test "a walk that crosses midnight arrives on the next day" {
  always = Point { ..shop, hours: [Opening { days: every_day, opens: 0, closes: 1440 }] }
  expect best_moment(always, :monday, walk_home([:wednesday], clock(23, 56))) is not none
  expect best_moment(always, :monday, walk_home([:wednesday], clock(23, 57))) is none
  expect best_moment(
    Point { ..always, ready_from: 0 },
    :monday,
    walk_home([:sunday], clock(23, 57)),
  ) == 0
}

test "a carry of just the limit is allowed" {
  walks = walk_home([:tuesday], clock(10))
  expect best_moment(shop, :monday, walks, parcel: Parcel { ..shoebox, carry_limit: 250 })
    is not none
  expect best_moment(shop, :monday, walks, parcel: Parcel { ..shoebox, carry_limit: 249 }) is none
}

test "of equal chances, the first is chosen" {
  walks = walk_home([:wednesday], clock(10)) + walk_home([:tuesday], clock(15))
  expect best_moment(shop, :monday, walks) == 1440 + clock(15, 3)
}

// Both ways pass the shop, but on the way out the box would go on to b3 and back.
test "of equal detours, the shorter carry beats the earlier time" {
  [back] = walk_home([:tuesday], clock(15)) else panic("it's one way")
  out = Journey { ..back, stops: [:b5, :b3], leaves: clock(10), afterward: [:b3, :b5] }
  expect best_moment(shop, :monday, [out]) == 1440 + clock(10, 3)
  expect best_moment(shop, :monday, [out, back]) == 1440 + clock(15, 3)
}

test "she's in time until the last minute of the date that she needs it by" {
  always = Point { ..shop, hours: [Opening { days: every_day, opens: 0, closes: 1440 }] }
  parcel = Parcel { ..shoebox, earliest: january(11), needed_by: january(12) }
  expect best_moment(always, :monday, walk_home([:tuesday], clock(23, 56)), parcel: parcel)
    == day_for(january(13)) * 1440 - 1
  expect best_moment(always, :monday, walk_home([:tuesday], clock(23, 57)), parcel: parcel) is none
}

test "a day with no chance is too late only if a later date would give it one" {
  parcel = Parcel { ..shoebox, earliest: january(11), needed_by: january(12) }
  advice = [Weekday.tuesday, :wednesday, :thursday].map(day => {
    advice_for(
      shop,
      parcel,
      parcel.due_on(:monday),
      visits_to(shop.corner, walk_home([day], clock(10))),
    )
  })

  expect advice[0] is :collect(_) and advice[1..] == [:too_late, :no_chance]
}
