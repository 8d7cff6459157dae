// Her plan, which is saved in the browser, and the ranking that follows from it.
import storage
import extra/undo
import ../rules/plan { Plan, example }
import ../rules/ranking { rank }
import ../town/points { points }

// Undoing after another tab has saved would erase that tab's work.
live store = storage.slot("plan", example, on.outside_change: @history.clear())
var history = undo.History<Plan>.new()

pub live plan = @store.value
pub live journeys = @plan.journeys()
pub live offers = rank(points, @plan.parcel, @journeys)
pub live can_undo = @history.can_undo()
pub live can_redo = @history.can_redo()

// Every change is saved at once, and is one step for Undo.
pub fn change(make_change: pure fn(edit Plan)) {
  before = @store.change(saved => {
    earlier = copy saved
    make_change(edit saved)
    earlier
  })

  if before != @store.value { @history.record(before) }
}

pub fn undo_change() {
  var restored = copy @store.value
  if @history.undo(edit restored) { @store.set(restored) }
}

pub fn redo_change() {
  var restored = copy @store.value
  if @history.redo(edit restored) { @store.set(restored) }
}
