// A marker on the map that hops from corner to corner as it's dragged.
import page
import ../rules/plan { Marker }
import ../state/editor
import ../state/planner
import ../town/corners { Corner, nearest_corner, plan_width }

// The pointer that holds a marker, how many meters east and south of its corner it took hold, and
// whether it has taken it to another corner.
data Grip { pointer: Int, east: F64, south: F64, has_moved: Bool = false }

// The plan's box is measured each time, since it may have been zoomed or scrolled.
fn place_on_plan(event: PointerEvent) -> (F64, F64)? {
  box = try page.rect("#plan")
  scale = F64(plan_width) / box.width
  ((event.client_x - box.x) * scale, (event.client_y - box.y) * scale)
}

pub view Draggable(marker: Marker, corner: Corner, children: view()) {
  var grip: Grip? = none

  fn pick_up(event: PointerEvent) {
    // Otherwise the map would be panned too.
    event.stop_propagation()
    if event.button != 0 or @grip is not none { return }
    (x, y) = place_on_plan(event) else return
    @grip = Grip { pointer: event.id, east: x - F64(corner.x), south: y - F64(corner.y) }
  }

  // A change to the plan, or the drag of another marker, ends this drag for good.
  fn was_interrupted() -> Bool { @grip?.has_moved == true and not planner.is_moving(marker) }

  fn drag(event: PointerEvent) {
    held = @grip else return
    if held.pointer != event.id or was_interrupted() { return }
    (x, y) = place_on_plan(event) else return
    target = nearest_corner(x - held.east, y - held.south)
    if target == corner { return }
    @grip = Grip { ..held, has_moved: true }
    planner.try_move(marker, target)
  }

  // A marker covers its corner, so a click on it has to do what a click on the corner would.
  fn drop(event: PointerEvent) {
    if @grip?.pointer != event.id { return }
    if @grip?.has_moved == false {
      editor.add_stop(corner)
    } else if not was_interrupted() {
      planner.keep_move()
    }

    @grip = none
  }

  fn let_go() {
    @grip = none
    planner.cancel_move()
  }

  task cancel_on_escape {
    run while @grip is not none

    await Window.wait_for_key("Escape")
    let_go()
  }

  <g
    class="marker"
    class.held={@grip is not none}
    transform="translate({corner.x} {corner.y})"
    on.pointerdown={pick_up(event)}
    on.pointermove={drag(event)}
    on.pointerup={drop(event)}
    on.pointercancel={let_go()}
    on.touchmove={if @grip is not none { event.prevent_default() }}
  >
    children()
  </g>
}
