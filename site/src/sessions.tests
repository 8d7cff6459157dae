// Takes generated runs of edits, drags and undos, in the page and in a plain record of what they
// should do. After each step, that record's plan has to be the one that's saved and the one that's
// shown.
import random { Rng }
import test_tabs { BrowserTab, css, open_tab, role, wait }
import ./readback { Choices, expect_page_shows }
import ./rules/calendar { Date, DaysOff }
import ./rules/example { example }
import ./rules/model { modeled_deliveries, real_monday }
import ./rules/plan { Plan }
import ./rules/samples { january }
import ./rules/size { centimeters }
import ./rules/trip { Pace, Stop, Trip }
import ./rules/week { TimeOfDay, Weekday, clock }
import ./saved_plan { saved_plan }
import ./steps { add_days_off, choose, enter }
import ./town/corners { Corner }
import ./town/points { points }
import ./town/streets { address }
import ./views/words

with test_tabs

// One of however many trips, stops, markers or points there are.
type Pick = Int where 0 <= it < 12
type Length = Int where 1 <= it <= 70
type InJanuary = Int where 1 <= it <= 31

type Step =
  | edit_trip(Pick, TripEdit)
  | edit_parcel(ParcelEdit)
  | drag(Pick, to: Corner, Ending)
  | pick_home(Corner)
  | add_trip(to: Corner)
  | add_days_off(Pick, first: InJanuary, last: InJanuary)
  | remove_days_off(Pick)
  | clear_or_restore
  | undo
  | redo
  | choose_point(Pick)
  | choose_day(Pick)
  | reload
  | toggle_in_other_tab(Weekday)

type TripEdit =
  | add_stop(Corner)
  | remove_stop(Pick)
  | move_first_stop_down
  | toggle_day(Weekday)
  | set_pace(Pace)
  | leave_at(TimeOfDay)
  | start_back_at(TimeOfDay)
  | toggle_way_back
  | rename
  | delete

type ParcelEdit =
  | toggle_day(Weekday)
  | toggle_late
  | book
  | set_side(Pick, Length)
  | limit_carry(Pick)
  | set_earliest(InJanuary?)
  | set_needed_by(InJanuary?)

// What happens while a marker is held over its new corner, before it's let go.
type Ending = drop | escape | undo | clear_or_restore | toggle_in_other_tab(Weekday)

data History { done: List<Plan> = [], undone: List<Plan> = [] }
data Typing { field: Text, plan: Plan, history: History }

data Session {
  tab: BrowserTab,
  other_tab: BrowserTab? = none,
  plan: Plan = example,
  history: History = History {},
  typing: Typing? = none,
  choices: Choices = Choices {},
}

fn Session.take_step(edit self, step: Step) {
  var plan = copy @plan
  match step {
    :edit_trip(pick, change) => if not plan.trips.is_empty() {
      @edit_trip(pick % plan.trips.size, change)
    }
    :edit_parcel(change) => @edit_parcel(change)
    :drag(pick, to, ending) => @drag(pick, to, ending)
    :pick_home(corner) => {
      @tab.type("Home", address(corner))
      @record(Plan { ..plan, home: corner })
    }
    :add_trip(to) => {
      @tab.click("Add a trip")
      free = List
        .filled_by(plan.trips.size + 1, i => i + 1)
        .filter(number => plan.trips.all(trip => trip.id != number))
      id = free[0]
      plan.trips.push(Trip { ..new_trip, id })
      @record(plan)
      @choices.open_trip = id
      @edit_trip(plan.trips.size - 1, :add_stop(to))
    }
    :add_days_off(pick, first, last) => @add_days_off(pick, first, last)
    :remove_days_off(pick) => @remove_days_off(pick)
    :clear_or_restore => if plan.trips.is_empty() {
      @tab.press_in("Show the example", "enter")
      @record(Plan { ..plan, trips: example.trips })
    } else {
      @tab.press_in("Clear all trips", "enter")
      @record(Plan { ..plan, trips: [] })
      @choices.open_trip = none
    }
    :undo => if @history.done.pop() is some(earlier) {
      @tab.press_in(role(:button, "Undo"), "enter")
      @history.undone.push(plan)
      (@plan, @typing) = (earlier, none)
    }
    :redo => if @history.undone.pop() is some(later) {
      @tab.click(role(:button, "Redo"))
      @history.done.push(plan)
      (@plan, @typing) = (later, none)
    }
    :choose_point(pick) => {
      choose(@tab, points[pick].name)
      @choices = Choices { point: points[pick] }
    }
    :choose_day(pick) => if @tab.count(css(".delivery:enabled")) > 0 {
      days = modeled_deliveries(plan.parcel)
      at = pick % days.size
      @tab.click(css("li:nth-child({at + 1}) > .delivery"))
      @choices = Choices { point: @choices.point, day: real_monday(plan.parcel) + days[at] }
    }
    :reload => {
      @tab.reload()
      (@history, @typing, @choices) = (History {}, none, Choices {})
    }
    :toggle_in_other_tab(day) => {
      other = @other_tab else open_tab("/")
      other.click("It might come on {day.label}")
      @plan.parcel.delivery_days = flipped(plan.parcel.delivery_days, day)
      (@other_tab, @history, @typing) = (other, History {}, none)
    }
  }
}

const new_trip = Trip {
  id: 0,
  name: "",
  stops: [:home],
  days: [:saturday],
  pace: :walk,
  leaves: clock(10),
  returns: clock(12),
}

fn Session.edit_trip(edit self, index: Size, change: TripEdit) {
  var plan = copy @plan
  edit trip = plan.trips[index]
  if @choices.open_trip != trip.id { @tab.click(css("#trip-{trip.id}")) }
  @choices.open_trip = trip.id
  var field: Text? = none
  match change {
    :add_stop(corner) => {
      @point_at(corner)
      @tab.pointer_down()
      @tab.pointer_up()
      stop: Stop = if corner == @plan.home { :home } else { :at(corner) }
      last = trip.stops.last()
      if last != stop and last != Stop.at(corner) { trip.stops.push(stop) }
    }
    :remove_stop(pick) => if not trip.stops.is_empty() {
      @tab.click("Remove stop {pick % trip.stops.size + 1}")
      _ = trip.stops.remove(pick % trip.stops.size)
    }
    :move_first_stop_down => if trip.stops.size > 1 {
      @tab.focus(css(".stops li:first-child button:first-of-type"))
      for key in ["space", "down", "space"] { @tab.press(key) }
      trip.stops.swap(0, 1)
    }
    :toggle_day(day) => {
      @tab.click("I go on {day.label}")
      trip.days = flipped(trip.days, day)
    }
    :set_pace(pace) => {
      @tab.type("Going", pace.label)
      trip.pace = pace
    }
    :leave_at(time) => if time != trip.leaves {
      enter(@tab, "Leave at", words.time(time))
      (trip.leaves, field) = (time, "leaves {trip.id}")
    }
    :start_back_at(time) => if trip.returns is not none and time != trip.returns {
      enter(@tab, "Start back at", words.time(time))
      (trip.returns, field) = (time, "returns {trip.id}")
    }
    :toggle_way_back => {
      @tab.click("I come back the same way")
      trip.returns = if trip.returns is none { (trip.leaves + 120) % 1440 } else { none }
    }
    :rename => {
      (trip.name, field) = (if trip.name == "Gym" { "Work" } else { "Gym" }, "name {trip.id}")
      enter(@tab, "Name", trip.name)
    }
    :delete => {
      @tab.click("Delete trip")
      _ = plan.trips.remove(index)
      @choices.open_trip = none
    }
  }

  @record(plan, field: field)
}

fn Session.edit_parcel(edit self, change: ParcelEdit) {
  var plan = copy @plan, field: Text? = none
  match change {
    :toggle_day(day) => {
      @tab.click("It might come on {day.label}")
      plan.parcel.delivery_days = flipped(plan.parcel.delivery_days, day)
    }
    :toggle_late => {
      @tab.click("It may be a day late")
      plan.parcel.may_be_late = not plan.parcel.may_be_late
    }
    :book => {
      @tab.click("Book")
      plan.parcel.size = centimeters(24, 4, 17)
    }
    :set_side(pick, length) => {
      edit size = plan.parcel.size
      edit side = match pick % 3 {
        0 => size.width
        1 => size.depth
        else => size.height
      }

      if side == length * 10 { return }
      label = ["Length in cm", "Width in cm", "Height in cm"][pick % 3]
      enter(@tab, label, "{length}")
      (side, field) = (length * 10, Text(label))
    }
    :limit_carry(pick) => {
      limit = [250, 500, 750, 1000, 1500, 2000].get(pick)
      @tab.type(
        "I'll carry it",
        limit.map(most => "up to {words.meters(most)}") else "any distance",
      )
      plan.parcel.carry_limit = limit
    }
    :set_earliest(day) => {
      plan.parcel.earliest = day.map(it => january(it))
      @type_date("Earliest date", plan.parcel.earliest)
    }
    :set_needed_by(day) => {
      plan.parcel.needed_by = day.map(it => january(it))
      @type_date("Need it by", plan.parcel.needed_by)
    }
  }

  @record(plan, field: field)
}

fn Session.type_date(self, label: Str, date: Date?) {
  @tab.type(label, date.map(given => "{given}") else "")
  @tab.focus("Book")
}

// A trip is chosen by its name, so of two that share one, it's the first.
fn Session.add_days_off(edit self, pick: Pick, first: InJanuary, last: InJanuary) {
  var plan = copy @plan
  names = plan.trips.map(trip => words.trip_name(trip))
  name = names.get(pick % (names.size + 1)) else "All trips"
  add_days_off(@tab, first, last, trip: name)
  if last < first { return }
  off = DaysOff { first: january(first), last: january(last) }
  if names.find(name) is some(at) {
    plan.trips[at].days_off.push(off)
  } else {
    plan.days_off.push(off)
  }

  @record(plan)
}

fn Session.remove_days_off(edit self, pick: Pick) {
  var plan = copy @plan
  var rows: List<(Size?, DaysOff)> = plan.days_off.map(off => (none, off))
  for i, trip in plan.trips {
    for off in trip.days_off { rows.push((i, off)) }
  }

  if rows.is_empty() { return }
  @tab.click(css(".days-off li:nth-child({pick % rows.size + 1}) button"))
  (owner, off) = rows.sorted_by(row => row.1.first)[pick % rows.size]
  edit days_off = if owner is some(at) { plan.trips[at].days_off } else { plan.days_off }
  _ = days_off.remove(days_off.find(off) else panic("it's listed"))
  @record(plan)
}

fn Session.drag(edit self, pick: Pick, to: Corner, ending: Ending) {
  var marked: List<Corner> = [@plan.home]
  for trip in @plan.trips {
    for stop in trip.stops {
      if stop is :at(corner) { marked.push(corner) }
    }
  }

  from = marked[pick % marked.size]
  if from == to { return }
  trial = with_top_marker_moved(@plan, from, to)
  @point_at(from)
  @tab.pointer_down()
  @point_at(to)
  expect (saved_plan(@tab) else example) == @plan
  expect_page_shows(@tab, trial, @choices)
  match ending {
    :drop => @record(trial)
    :escape => @tab.press("escape")
    :undo => if @history.done.is_empty() { @record(trial) } else { @take_step(:undo) }
    :clear_or_restore => @take_step(:clear_or_restore)
    :toggle_in_other_tab(day) => @take_step(:toggle_in_other_tab(day))
  }

  @tab.pointer_up()
}

// Later stops are drawn over earlier ones, and all of them over Home.
fn with_top_marker_moved(take plan: Plan, from: Corner, to: Corner) -> Plan {
  for index in reverse 0..plan.trips.size {
    at = plan.trips[index].stops.find_last_where(stop => stop == :at(from)) else continue
    plan.trips[index].stops[at] = :at(to)
    return plan
  }

  Plan { ..plan, home: to }
}

fn Session.point_at(self, corner: Corner) {
  @tab.point_at(css("#plan"), F64(corner.x), F64(corner.y))
}

// A change is one step for Undo, unless it goes on typing in the same field.
fn Session.record(edit self, plan: Plan, field: Text? = none) {
  if plan == @plan { return }
  if @typing is some(start) and start.field == field {
    if plan == start.plan { (@history, @typing) = (start.history, none) }
  } else {
    @typing = field.map(name => Typing { field: name, plan: @plan, history: @history })
    @history = History { done: @history.done + [@plan] }
  }

  @plan = plan
}

fn flipped(days: [Weekday], day: Weekday) -> List<Weekday> {
  if days.has(day) { return days.filter(each => each != day) }
  (days + [day]).sorted_by(each => Int(each))
}

fn run_session(steps: [Step]) {
  var session = Session { tab: open_tab("/") }
  tab = session.tab
  tab.resize(1440, 900)
  for step in steps {
    // Without a pause, two clicks on one corner would be a double click, which zooms the map.
    wait(1s)
    session.take_step(step)
    expect (saved_plan(tab) else example) == session.plan
    expect_page_shows(tab, session.plan, session.choices)
    expect tab.is_disabled(role(:button, "Undo")) == session.history.done.is_empty()
    expect tab.is_disabled(role(:button, "Redo")) == session.history.undone.is_empty()
  }
}

// Drawn sessions seldom type in one field twice, or click on the corner that Home is on.
test "typing in a field again is the same step, unless Undo or another field came between" {
  run_session([
    :edit_trip(0, :leave_at(clock(8, 5))),
    :edit_trip(0, :leave_at(clock(8, 10))),
    :undo,
    :edit_trip(0, :leave_at(clock(8, 15))),
    :edit_trip(1, :leave_at(clock(8, 20))),
    :edit_trip(1, :start_back_at(clock(10))),
    :undo,
    :undo,
    :undo,
    :redo,
  ])
}

test "a stop that's added at Home follows it, and one where Home used to be doesn't" {
  run_session([
    :drag(0, :d5, :drop),
    :edit_trip(1, :add_stop(:d5)),
    :edit_trip(1, :add_stop(:b5)),
    :pick_home(:f3),
    :choose_point(2),
  ])
}

// It's due on Tue 12 to Thu 14 or on Mon 18, so the last row is a second Tuesday.
test "a late row stays chosen while its day does, and then gives way to one of that weekday" {
  run_session([
    :edit_parcel(:set_earliest(12)),
    :edit_parcel(:toggle_day(:monday)),
    :edit_parcel(:toggle_late),
    :choose_day(5),
    :edit_parcel(:toggle_late),
    :undo,
    :choose_day(3),
    :edit_parcel(:toggle_day(:friday)),
    :undo,
    :edit_parcel(:toggle_late),
  ])
}

// Steps that empty the plan or the history are rare, so that most steps have something to change.
fn draw_step(edit rng: Rng) -> Step {
  pick = rng.below(12)
  corner = Corner.all[rng.below(Corner.all.size)]
  day = Weekday.all[rng.below(7)]
  time = rng.below(1440)
  match rng.below(50) {
    0..=5 => :drag(pick, corner, :drop)
    6 => :drag(pick, corner, :escape)
    7 => :drag(pick, corner, :undo)
    8 => :drag(pick, corner, :clear_or_restore)
    9 => :drag(pick, corner, :toggle_in_other_tab(day))
    10..=15 => :undo
    16..=19 => :redo
    20..=22 => :edit_trip(pick, :add_stop(corner))
    23 => :edit_trip(pick, :remove_stop(rng.below(12)))
    24 => :edit_trip(pick, :move_first_stop_down)
    25..=27 => :edit_trip(pick, :toggle_day(day))
    28 => :edit_trip(pick, :set_pace(Pace.all[rng.below(2)]))
    29 => :edit_trip(pick, :leave_at(time))
    30 => :edit_trip(pick, :start_back_at(time))
    31 => :edit_trip(pick, :toggle_way_back)
    32 => :edit_trip(pick, :rename)
    33 => :edit_trip(pick, :delete)
    34 | 35 => :edit_parcel(:toggle_day(day))
    36 => :edit_parcel(:book)
    37 => :edit_parcel(:set_side(pick, 1 + rng.below(70)))
    38 => :edit_parcel(:limit_carry(pick))
    39 => :pick_home(corner)
    40 | 41 => :add_trip(corner)
    42..=44 => :choose_point(pick)
    45..=47 => :choose_day(pick)
    48 => :reload
    else => :toggle_in_other_tab(day)
  }
}

fn draw_date_step(edit rng: Rng) -> Step {
  (pick, day) = (rng.below(12), 10 + rng.below(10))
  match rng.below(12) {
    0..=2 => :edit_parcel(:set_earliest(day))
    3 => :edit_parcel(:set_earliest(none))
    4 => :edit_parcel(:set_needed_by(day + 4))
    5 => :edit_parcel(:set_needed_by(none))
    6..=9 => :add_days_off(pick, day, day - 1 + rng.below(6))
    else => :remove_days_off(pick)
  }
}

fn draw_late_step(edit rng: Rng) -> Step {
  match rng.below(3) {
    0 => :edit_parcel(:toggle_late)
    1 => :edit_parcel(:toggle_day(Weekday.all[rng.below(7)]))
    else => :choose_day(rng.below(12))
  }
}

fn run_drawn_session(seed: Int, has_dates: Bool = false, has_late_days: Bool = false) {
  var rng = random.new(seed), steps = List<Step>()
  if has_late_days { steps.push(:edit_parcel(:toggle_late)) }
  for _ in 0..50 {
    step = if has_late_days and rng.below(3) == 0 {
      draw_late_step(edit rng)
    } else if has_dates and rng.below(5) < 2 {
      draw_date_step(edit rng)
    } else {
      draw_step(edit rng)
    }

    steps.push(step)
    if step is :drag(_, _, :clear_or_restore) { steps.push(:clear_or_restore) }
  }

  run_session(steps)
}

// The seeds are fixed, since a session takes seconds. To search further, widen their range.
test "after any edits, drags and undos, the page shows the plan that's saved" {
  set_time_limit(3m)
  run_drawn_session(each(0..8))
}

test "after steps that also edit dates and days off, the page shows the plan that's saved" {
  set_time_limit(3m)
  run_drawn_session(each(8..12), has_dates: true)
}

test "after steps with a parcel that may be late, the page shows the plan that's saved" {
  set_time_limit(3m)
  run_drawn_session(each(12..15), has_dates: true, has_late_days: true)
}
