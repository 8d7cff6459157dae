import ./example { example }

// The claims on add_trip say what it adds, but not that it returns.
test "a trip can be added whatever ids the others have" (ids: List<Int>) {
  var plan = Plan { ..example, trips: ids.map(id => Trip { ..example.trips[0], id }) }
  plan.add_trip()
  expect plan.trips.size == ids.size + 1 and not ids.has(plan.trips[ids.size].id)
}
