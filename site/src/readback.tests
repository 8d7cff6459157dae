// Reads the page's figures back, and compares them with what rules/model.tests says of a plan.
import test_tabs { BrowserTab, css }
import zone
import ./rules/model {
  Call, Listing, modeled, modeled_chances, modeled_obstacle, modeled_starts, speed_of, is_off_on,
  modeled_date, modeled_deliveries, days_due, real_monday, modeled_arrival,
}
import ./rules/parcel { Parcel }
import ./rules/plan { Plan }
import ./rules/point { Point }
import ./rules/trip { Trip }
import ./rules/week { Weekday }
import ./town/corners { Corner }
import ./town/points { points }
import ./town/routes { route }
import ./town/streets { address }
import ./views/words

// What she has chosen to look at, which isn't part of the plan. The day has its real number.
pub data Choices { point: Point? = none, day: Int? = none, open_trip: Int? = none }

pub fn expect_page_shows(tab: BrowserTab, plan: Plan, choices: Choices) {
  expect_inputs(tab, plan)
  listings = modeled(plan)
  expect_shortlist(tab, plan, listings)
  expect_table(tab, plan, listings)
  name = choices.point?.name else listings.first()?.name else ""
  point = points.first_where(each => each.name == name) else {
    expect tab.count(css(".details, .carry-line")) == 0
    return
  }

  expect_details(tab, plan, point)
  listing = listings.first_where(each => each.name == name)
  if listing is some(listed) and not plan.trips.any(trip => trip.id == choices.open_trip) {
    expect_route(tab, plan, listed, choices.day)
  } else {
    expect tab.count(css(".carry-line")) == 0
  }
}

fn expect_inputs(tab: BrowserTab, plan: Plan) {
  parcel = plan.parcel
  expect tab.value("Home") == plan.home.name
  expect tab.texts(css(".trip strong")) == plan.trips.map(trip => words.trip_name(trip))
  expect tab.texts(css(".trip small:not(.ruled-out)"))
    == plan.trips.filter_map(trip => times_of(trip, plan.home))
  expect ["Length", "Width", "Height"].map(side => tab.value("{side} in cm"))
    == [parcel.size.width, parcel.size.depth, parcel.size.height].map(words.centimeters)
  expect tab.texts(css(".parcel fieldset [aria-pressed=true]"))
    == parcel.delivery_days.map(day => Text(day.short))
  expect tab.is_checked("It may be a day late") == parcel.may_be_late
  expect tab.value("Earliest date") == (parcel.earliest.map(date => "{date}") else "")
  expect tab.value("Need it by") == (parcel.needed_by.map(date => "{date}") else "")
  expect tab.value("I'll carry it") == (parcel.carry_limit.map(limit => "{limit}") else "")
  days_off = plan.days_off + plan.trips.flat_map(trip => trip.days_off)
  expect tab.texts(css(".days-off li span"))
    == days_off.sorted_by(off => off.first).map(off => words.days_off(off))
  is_uncounted =
    parcel.earliest is none and (parcel.needed_by is not none or not days_off.is_empty())
  expect tab.count(css(".uncounted")) == if is_uncounted { 1 } else { 0 }
}

// Each time in the list is one at which she sets out, and has to read as one.
fn times_of(trip: Trip, home: Corner) -> Text? {
  starts = modeled_starts(trip, home).map(start => words.time(start))
  if starts.is_empty() { return none }
  "{words.days(trip.days)} at {starts.join(", starts back at ")}"
}

fn expect_shortlist(tab: BrowserTab, plan: Plan, listings: [Listing]) {
  var cards = List<Text>()
  for i, listing in listings[..min(3, listings.size)] {
    cards.extend(["{i + 1}", listing.name, words.detour(listing.detour)])
    for when in Set.of(listing.advice.map(call => occasion(call, plan))) { cards.push(when) }
    cards.push("Carry the box up to {words.meters(listing.carry)}")
  }

  expect tab.texts(css(".offer > *")) == cards
  expect tab.count(css(".pin.listed")) == listings.size
  places = points.filter_map(point => listings.find_where(each => each.name == point.name))
  expect tab.texts(css(".pin .number")) == places.filter(at => at < 3).map(at => "{at + 1}")
}

fn expect_table(tab: BrowserTab, plan: Plan, listings: [Listing]) {
  var cells = List<Text>()
  for i, listing in listings {
    cells.extend([
      listing.name,
      "{i + 1}",
      words.detour(listing.detour),
      words.meters(listing.carry),
    ])
  }

  for point in points {
    reason = modeled_obstacle(point, plan) else continue
    cells.extend([point.name, words.obstacle(reason, plan.parcel), "–", "–", "–"])
  }

  expect tab.texts(
    css("tbody :is(button, small, td:nth-child(2), td:nth-child(3), td:nth-child(4))")
  ) == cells
}

fn expect_details(tab: BrowserTab, plan: Plan, point: Point) {
  obstacle = modeled_obstacle(point, plan)
  verdict =
    obstacle.map(reason => words.obstacle(reason, plan.parcel)) else "Works whichever day it comes"
  expect tab.texts(css(".details h2, .verdict")) == [point.name, verdict]
  var advice = List<Text>(), possible_days = List<Text>(), last_days = List<Text>()
  var held_days = List<Text>(), skipped_days = List<Text>()
  if obstacle is not some(:no_trips | :no_delivery_day | :too_big) {
    for delivery in modeled_deliveries(plan.parcel) {
      calls = modeled_chances(point, plan, delivery)
      advice.push(day_name(delivery, plan.parcel, delivery))
      if not days_due(plan.parcel).has(delivery) { advice.push("if it's late") }
      arrival = modeled_arrival(point, delivery)
      if arrival != delivery {
        advice.push("Shut that day, so it arrives on {day_name(arrival, plan.parcel, delivery)}")
      }

      last_days.push("Sent back after {day_name(arrival + point.hold_days, plan.parcel, delivery)}")
      advice.append(advice_lines(calls.first(), point, plan, delivery))
      for day in arrival..=arrival + point.hold_days {
        held_days.push(Weekday.all[day % 7].short.first_bytes(2))
        if skips_a_trip(plan, day) { skipped_days.push(Weekday.all[day % 7].short.first_bytes(2)) }
      }

      for day in Set.of(calls.map(call => call.moment / 1440).sorted()) {
        possible_days.push(Weekday.all[day % 7].short.first_bytes(2))
      }
    }
  }

  expect tab.texts(css(".comes > *, .advice > *")) == advice
  expect tab.texts(css(".days span")) == held_days
  expect tab.texts(css(".days .possible")) == possible_days
  expect tab.texts(css(".held small")) == last_days
  expect tab.texts(css(".days .skipped")) == skipped_days
}

fn skips_a_trip(plan: Plan, day: Int) -> Bool {
  counted = plan.trips.filter(trip => not modeled_starts(trip, plan.home).is_empty())
  counted.any(trip => trip.days.has(Weekday.all[day % 7]) and is_off_on(plan, trip, day))
}

fn day_name(day: Int, parcel: Parcel, delivery: Int) -> Text {
  date = modeled_date(parcel, day) else return words.day(day, delivery, parcel)
  zone.format("%a %-d %b", date.start_of_day())
}

fn time_of_call(call: Call, parcel: Parcel, delivery: Int) -> Text {
  if parcel.earliest is none { return words.day_and_time(call.moment, delivery, parcel) }
  "{day_name(call.moment / 1440, parcel, delivery)} at {words.time(call.moment)}"
}

fn advice_lines(best: Call?, point: Point, plan: Plan, delivery: Int) -> List<Text> {
  call = best else {
    any_time = Plan { ..plan, parcel: Parcel { ..plan.parcel, needed_by: none } }
    is_too_late = not modeled_chances(point, any_time, delivery).is_empty()
    return [if is_too_late { "No chance to collect in time" } else { "No chance to collect" }]
  }

  minutes = call.detour.ceil_div(speed_of(trip_of(call, plan)))
  extra = if minutes == 0 { "" } else { " ({minutes} min)" }
  var lines: List<Text> = [
    "Collect {time_of_call(call, plan.parcel, delivery)}",
    occasion(call, plan),
    "{words.detour(call.detour)}{extra}, carry {words.meters(call.carry)}",
  ]

  if call.assumed_from is some(corner) {
    lines.push("Assumes you go straight home from {address(corner)}")
  }

  lines
}

// Unless she has chosen one of the delivery days, the map shows the worst. If hers has gone, the
// first of that weekday stands for it.
fn expect_route(tab: BrowserTab, plan: Plan, listing: Listing, chosen: Int?) {
  (parcel, days) = (plan.parcel, modeled_deliveries(plan.parcel))
  worst = listing.advice.map(call => (call.detour, call.carry)).max()
  at = days.find_where(day => real_monday(parcel) + day == chosen)
    else days.find_where(day => chosen is some(hers) and day % 7 == hers % 7)
    else listing.advice.find_where(call => (call.detour, call.carry) == worst)
    else panic("a point that's listed has advice")

  call = listing.advice[at]
  (time, when) = (time_of_call(call, parcel, days[at]), occasion(call, plan))
  comes = if parcel.earliest is none {
    Text(Weekday.all[days[at]].label)
  } else {
    day_name(days[at], parcel, days[at])
  }

  expect tab.texts(css(".caption p:first-child, .carried")) == [
    "If it comes on {comes}, collect it {time}, {when[..1].lower_ascii()}{when[1..]}.",
    "With the box, {words.meters(call.carry)}",
  ]

  expect tab.attribute(css(".approach-line"), "points") == line_along(call.to_door)
  expect tab.attribute(css(".carry-line"), "points") == line_along(call.carried)
}

fn line_along(stops: [Corner]) -> Text {
  route(stops).map(corner => "{corner.x},{corner.y}").join(" ")
}

fn trip_of(call: Call, plan: Plan) -> Trip {
  plan.trips.first_where(trip => trip.id == call.trip_id) else panic("a call is on a trip")
}

fn occasion(call: Call, plan: Plan) -> Text {
  trip = trip_of(call, plan)
  name = words.trip_name(trip)
  if trip.returns is none { return "During {name}" }
  if call.is_way_back { "On the way back from {name}" } else { "On the way to {name}" }
}
