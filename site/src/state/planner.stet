// Her plan, which is saved in the browser, and the ranking that follows from it.
import storage
import extra/undo
import ../rules/example { example }
import ../rules/journeys { journeys_of, usual_journeys_of }
import ../rules/mending { read_plan }
import ../rules/plan { Marker, Plan }
import ../rules/point { Point }
import ../rules/promises { Standing, offers_for, standing_of }
import ../town/corners { Corner }
import ../town/points { points }

live store =
  storage.slot("plan", example, from_text: read_plan, on.outside_change: follow_other_tab())

var history = undo.History<Plan>.new()

// How many times she has undone or redone a change.
pub var history_moves = 0

// The field that's being typed in, and how things stood before its first key.
data Typing { field: Text, plan: Plan, history: undo.History<Plan> }

var typing: Typing? = none

// A marker that's being dragged, and the corner that it's over. The whole page shows the plan as it
// would be, but nothing is saved until the drop. Any change to the plan ends the trial, since it
// may take the marker away, which would then never be dropped.
var trial: (Marker, Corner)? = none

pub live plan = {
  var shown = copy @store.value
  if @trial is some((marker, corner)) { shown.move(marker, corner) }
  shown
}

// The page tests check this after every event, whichever handler has changed the plan.
tested claim @plan.has_distinct_ids()

pub live is_unreadable = @store.is_unreadable
pub live journeys = journeys_of(@plan)
pub live usual_journeys = usual_journeys_of(@plan)
pub live offers = offers_for(@plan, points)

live standings =
  Map.of(points, point => (point.name, standing_of(@plan, point, @offers, @journeys)))

pub live can_undo = @history.can_undo()
pub live can_redo = @history.can_redo()

pub fn standing(point: Point) -> Standing { @standings[point.name] }

// Every change is saved at once, and is one step for Undo. Keys that are typed one after another
// in the same `field` share a step, and if they end where they began, they leave none.
pub fn change(make_change: pure fn(edit Plan), field: Text? = none) {
  before = @store.change(saved => {
    earlier = copy saved
    make_change(edit saved)
    earlier
  })

  if before == @store.value { return }
  cancel_move()
  if @typing is some(start) and start.field == field {
    if start.plan == @store.value { (@history, @typing) = (start.history, none) }
    return
  }

  @typing = field.map(name => Typing { field: name, plan: before, history: @history })
  @history.record(before)
}

// The next key in `field` begins a new step.
pub fn end_step(field: Str) {
  if @typing?.field == field { @typing = none }
}

pub fn undo_change() {
  if catch_up() { return }
  interrupt()
  var restored = copy @store.value
  if @history.undo(edit restored) { restore(restored) }
}

pub fn redo_change() {
  if catch_up() { return }
  interrupt()
  var restored = copy @store.value
  if @history.redo(edit restored) { restore(restored) }
}

fn restore(restored: Plan) {
  @store.set(restored)
  @history_moves += 1
}

// A tab that was frozen may have missed another's save. This takes that in, and returns true if
// there was one. A step that goes by what was shown, as Undo or a stop's place does, is then void.
pub fn catch_up() -> Bool {
  shown = copy @store.value
  @store.read_again()
  @store.value != shown
}

// Undoing after another tab has saved would erase that tab's work.
fn follow_other_tab() {
  interrupt()
  @history.clear()
}

// The plan is about to change under her hands.
fn interrupt() { (@trial, @typing) = (none, none) }

pub fn try_move(marker: Marker, corner: Corner) { @trial = (marker, corner) }

pub fn is_moving(marker: Marker) -> Bool { @trial is some((moving, _)) and moving == marker }

pub fn cancel_move() { @trial = none }

pub fn keep_move() {
  if catch_up() { return }
  (marker, corner) = replace(edit @trial, none) else return
  change(saved => saved.move(marker, corner))
}
