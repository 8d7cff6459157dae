// Chooses each point in turn, and compares all that the page shows with the model.
import test_tabs
import ./readback { Choices, expect_page_shows }
import ./rules/drawn_plans { draw_dated_plan, draw_linked_week, with_late_days }
import ./rules/example { example }
import ./rules/plan { Plan }
import ./saved_plan { open_with }
import ./steps { choose }
import ./town/points { points }

with test_tabs

fn expect_each_point_shown(plan: Plan) {
  tab = open_with(plan)
  expect_page_shows(tab, plan, Choices {})
  for point in points {
    choose(tab, point.name)
    expect_page_shows(tab, plan, Choices { point })
  }
}

test "the figures and advice for the example week are the model's" {
  expect_each_point_shown(example)
}

test "the figures and advice for trips that lead on from one another are the model's" {
  set_time_limit(2m)
  expect_each_point_shown(draw_linked_week(each(0..6)))
}

test "the figures and advice for plans with dates are the model's" {
  set_time_limit(2m)
  expect_each_point_shown(draw_dated_plan(each(0..6)))
}

test "the figures and advice for a late parcel are the model's, with dates and without" {
  set_time_limit(2m)
  var plan = with_late_days(draw_dated_plan(each(6..9)))
  if each(false, true) { plan.parcel.earliest = none }
  expect_each_point_shown(plan)
}
